// Paints what makes the layers look like ice: trapped air, and old healed cracks.
import browser
import ./stage { Stage }
import ./strata { Stratum }
import ./tools { add_circle, fill_shape, fill_with, jitter, ramp, rgb, stroke_line, whole, xy }
import ../rules/vector { Vector }

const crack_spacing = 8.0

pub fn paint_flaws(stage: Stage, strata: [Stratum]) {
  strength = stage.presence() * ramp(stage.camera.scale, 13.0, 22.0)
  if strength == 0.0 { return }

  stage.pen.save()
  stage.pen.global_alpha = strength
  paint_bubbles(stage, strata)
  camera = stage.camera
  for column in whole(camera.left() / crack_spacing) - 1
      ..=whole(camera.right() / crack_spacing) + 1 {
    for row in whole(camera.top() / crack_spacing) - 1..=whole(camera.bottom() / crack_spacing) {
      paint_crack(stage, column, row)
    }
  }

  stage.pen.restore()
}

// Bubbles gather in little drifts, each within one layer.
fn paint_bubbles(stage: Stage, strata: [Stratum]) {
  stage.pen.begin_path()
  for stratum in strata {
    for cell in whole(stage.camera.left() / 2.0) - 1..=whole(stage.camera.right() / 2.0) {
      if jitter(cell, stratum.year, 3) > 0.26 { continue }
      for n in 0..6 {
        x = 2.0 * F64(cell) + 1.8 * jitter(cell, stratum.year, 10 + n)
        y = stage.section.level(x, stratum.at(0.15 + 0.7 * jitter(cell, stratum.year, 20 + n)))
        add_circle(stage.pen, xy(x, y), 0.018 + 0.055 * jitter(cell, stratum.year, 30 + n).powi(3))
      }
    }
  }

  fill_with(stage.pen, "rgb(240 252 255 / 0.55)")
}

// A crack is a thin bright line, with a pane beside it that catches the light.
fn paint_crack(stage: Stage, column: Int, row: Int) {
  if jitter(column, row, 4) > 0.6 { return }
  start =
    xy(F64(column) + jitter(column, row, 5), F64(row) + jitter(column, row, 6)) * crack_spacing
  lean = 1.1 * jitter(column, row, 7) - 0.7
  var line: List<Vector> = [start]
  for n in 0..6 {
    drop = 0.4 + jitter(column, row, 40 + n)
    line.push(line[n] + xy(lean + 0.7 * (jitter(column, row, 50 + n) - 0.5), 1.0) * drop)
  }

  width = 0.5 + 1.3 * jitter(column, row, 8)
  for part in [1.0, 0.55, 0.25] {
    pane = [line[4] + xy(width * part, 0.2), line[2] + xy(0.7 * width * part, -0.1)]
    fill_shape(stage.pen, copy line + pane, "rgb(225 250 255 / 0.08)")
  }

  stroke_line(stage.pen, line, "rgb(240 253 255 / 0.45)", 0.03)
}
