// Paints the marks that the explorer makes on the ice: labels, and the chalk for counting layers.
import browser
import ../rules/ash { AshBand }
import ../rules/finds { Find }
import ../rules/meltwater { lamp_reach }
import ../rules/point { to_meters }
import ../rules/snow { Year, present }
import ../rules/vector { Vector }
import ./stage { Stage }
import ./tools {
  add_circle, add_line, fill_circle, fill_with, ramp, rgb, stroke_line, stroke_with, xy,
}

const chalk = "#fffdf4"

// The words are centered on a place, and are the same size at any zoom.
pub fn paint_label(stage: Stage, words: Str, at: Vector, color: Str, opacity: F64 = 1.0) {
  (pen, middle) = (stage.pen, stage.camera.to_screen(at))
  pen.save()
  stage.use_pixels()
  pen.global_alpha = opacity
  set_font(stage, 13.0)
  width = pen.measure_text(words).width + 20.0
  pen.begin_path()
  pen.round_rect(middle.x - width / 2.0, middle.y - 11.0, width, 22.0, 11.0)
  fill_with(pen, "rgb(7 20 43 / 0.82)")
  pen.fill_style = color
  pen.fill_text(words, middle.x, middle.y + 0.5)
  pen.restore()
}

fn set_font(stage: Stage, size: F64) {
  stage.pen.font = "600 {size}px system-ui, sans-serif"
  stage.pen.text_align = :center
  stage.pen.text_baseline = :middle
}

pub fn paint_ash_label(stage: Stage, band: AshBand, x: F64, opacity: F64) {
  at = stage.layer_middle(band.year, x)
  paint_label(stage, "{band.volcano.title} ash, {band.year}", at, "#f3dfc0", opacity: opacity)
}

// A find is drawn larger than its layer, so dots to each side show which one it's in.
pub fn paint_dotted_layer(stage: Stage, find: Find) {
  x = Vector.at(find.at).x
  stage.pen.save()
  stage.pen.set_line_dash([0.0, stage.pixels(8.0)])
  dots = stage.section.stretch(x - 1.3, x + 1.3, find.parcel.burial)
  stroke_line(stage.pen, dots, "#07142b", stage.pixels(6.0))
  stroke_line(stage.pen, dots, "#ffd57e", stage.pixels(3.5))
  stage.pen.restore()
}

// The tunnels that have been walked. A saved journal may name stations that this glacier lacks.
pub fn paint_footsteps(stage: Stage, walked: [Int]) {
  tunnels = stage.glacier.tunnels
  stage.pen.begin_path()
  for number in walked {
    if not tunnels.has(number) { continue }
    station = tunnels.stations[number]
    add_line(stage.pen, [Vector.at(tunnels.stations[station.parent].at), Vector.at(station.at)])
  }

  stroke_with(
    stage.pen,
    rgb(255.0, 255.0, 255.0).css(alpha: 1.0 - stage.closeness()),
    stage.pixels(2.2),
  )
}

// From far off the explorer is too small to see, so a pulsing dot stands in.
pub fn paint_beacon(stage: Stage, at: Vector) {
  opacity = 1.0 - ramp(stage.camera.scale, 4.0, 9.0)
  if opacity == 0.0 { return }
  pulse = (stage.seconds / 1.6).floor_mod(1.0)
  stage.pen.global_alpha = opacity * (1.0 - pulse) * 0.6
  fill_circle(stage.pen, at, stage.pixels(7.0 + 18.0 * pulse), "#fff")
  stage.pen.global_alpha = opacity
  fill_circle(stage.pen, at, stage.pixels(7.5), "#fff")
  fill_circle(stage.pen, at, stage.pixels(5.0), "#ee5a36")
  stage.pen.global_alpha = 1
}

pub fn paint_trail(stage: Stage, trail: [Vector], color: Str = "#ffd57e") {
  stroke_line(stage.pen, trail, "rgb(7 20 43 / 0.35)", stage.pixels(5.0))
  stroke_line(stage.pen, trail, color, stage.pixels(2.5))
  if trail.last() is some(end) { fill_circle(stage.pen, end, stage.pixels(4.5), color) }
}

// The ash gets its year, at `year_x`. Each layer from there to the year `last` gets a stroke, at
// `x`, and every fifth gets a number.
pub fn paint_count(stage: Stage, ash_year: Year, last: Year, x: F64, year_x: F64) {
  paint_label(stage, "{ash_year}", stage.layer_middle(ash_year, year_x), "#f4c46a")
  count = (last - ash_year).abs()
  for number in 0..=count {
    year = if last > ash_year { ash_year + number } else { ash_year - number }
    reach = if number == count { 0.7 } else if number % 5 == 0 { 0.42 } else { 0.22 }
    mark = List.filled_by(5, i => stage.layer_middle(year, x + reach * (F64(i) / 2.0 - 1.0)))
    stroke_line(stage.pen, mark, "rgb(7 20 43 / 0.6)", stage.pixels(5.0))
    stroke_line(stage.pen, mark, chalk, stage.pixels(2.5))
    if number == count or (number % 5 == 0 and number > 0 and count - number > 1) {
      // In a close view, the end of a stroke may be off the screen.
      label_x = max(x - reach - stage.pixels(19.0), stage.camera.left() + stage.pixels(19.0))
      paint_label(stage, "{number}", stage.layer_middle(year, label_x), chalk)
    }
  }
}

// A ring round the ice that the chalk can reach.
pub fn paint_reach(stage: Stage, explorer: Vector) {
  stage.pen.save()
  stage.pen.set_line_dash([stage.pixels(6.0), stage.pixels(8.0)])
  stage.pen.begin_path()
  add_circle(stage.pen, explorer, to_meters(lamp_reach))
  stroke_with(stage.pen, "rgb(255 253 244 / 0.45)", stage.pixels(1.5))
  stage.pen.restore()
}

// A stroke shows the chalk's layer, and this shows its meter.
pub fn paint_chalk_tip(stage: Stage, at: Vector) {
  fill_circle(stage.pen, at, stage.pixels(7.0), "#07142b")
  fill_circle(stage.pen, at, stage.pixels(5.0), "#ffd57e")
}
