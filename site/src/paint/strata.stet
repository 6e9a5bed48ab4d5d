// Paints the yearly layers, and the ash among them.
import browser
import ../rules/column { bed_burial }
import ../rules/instant { Instant }
import ../rules/snow { Layer, Snow, Year, first_year, present }
import ./camera { Camera }
import ./section { Section }
import ./stage { Stage }
import ./tools { Color, add_line, blend, fill_with, jitter, ramp, rgb, stroke_line, whole }

// From fresh snow at the surface to old ice at the bed.
const ice_colors: List<Color> = [
  rgb(92.0, 190.0, 226.0),
  rgb(56.0, 172.0, 216.0),
  rgb(44.0, 154.0, 210.0),
  rgb(44.0, 132.0, 202.0),
  rgb(42.0, 110.0, 190.0),
  rgb(44.0, 90.0, 172.0),
]

const snow_color = rgb(238.0, 247.0, 253.0)

// The ice is first painted in bands of this many years, which is all that shows from far off.
const years_in_band = 4

// A layer as it lies in the year that's shown.
pub data Stratum { year: Year, top: Int, bottom: Int }

pub fn Stratum.at(self, part: F64) -> Int { @top + whole(F64(@bottom - @top) * part) }

// The layers that are on the screen, from the top down.
pub fn visible_strata(
  snow: Snow,
  section: Section,
  camera: Camera,
  time: Instant,
) -> List<Stratum> {
  probes = List.filled_by(13, i => camera.left() + (camera.right() - camera.left()) * F64(i) / 12.0)

  var strata = List<Stratum>()
  for year in reverse first_year..=present {
    Layer { top, bottom } = snow.layer_at(year, time) else continue
    if probes.all(x => section.level(x, bottom) < camera.top() - 3.0) { continue }

    if top > bed_burial or probes.all(x => section.level(x, top) > camera.bottom() + 3.0) { break }

    strata.push(Stratum { year, top, bottom })
  }

  strata
}

pub fn paint_strata(stage: Stage, strata: [Stratum]) {
  paint_bands(stage, strata)
  paint_years(stage, strata, ramp(stage.camera.scale, 9.0, 20.0))
  paint_ash(stage, strata)
}

fn fill_between(stage: Stage, top: Int, bottom: Int, color: Str) {
  stage.pen.begin_path()
  upper = stage.section.contour(stage.camera, top)
  add_line(stage.pen, upper + stage.section.contour(stage.camera, bottom).reversed())
  fill_with(stage.pen, color)
}

// Each band runs on under the next, so that no seam shows between them.
fn paint_bands(stage: Stage, strata: [Stratum]) {
  for i, stratum in strata {
    band = stratum.year / years_in_band
    if i > 0 and strata[i - 1].year / years_in_band == band { continue }
    newest = min((band + 1) * years_in_band - 1, present)
    burial = F64(stage.glacier.ice.snow.layer_at(newest, stage.time())?.top else 0)
    ice = blend(ice_colors, burial / F64(bed_burial))
    color = ice.toward(snow_color, 0.85 * (-burial / 520.0).exp() + 0.15 * jitter(band))
    fill_between(stage, stratum.top, stratum.top + 200 * years_in_band, color.css())
  }
}

// A year is a stripe that's frosty at the top and clear below, with one dark line under it.
pub fn paint_years(stage: Stage, strata: [Stratum], strength: F64) {
  if strength == 0.0 { return }
  for stratum in strata {
    clearness = jitter(stratum.year, 1)
    if clearness > 0.55 {
      clear_ice = rgb(8.0, 110.0, 190.0).css(alpha: strength * 0.7 * (clearness - 0.5))
      fill_between(stage, stratum.top, stratum.bottom, clear_ice)
    }

    frost = snow_color.css(alpha: strength * (0.07 + 0.17 * (1.0 - clearness).powi(2)))
    fill_between(stage, stratum.top, stratum.at(0.68), frost)
    fill_between(stage, stratum.top, stratum.at(0.3), frost)
  }

  for stratum in strata {
    line = stage.section.contour(stage.camera, stratum.bottom)
    color = rgb(14.0, 66.0, 130.0).css(alpha: strength * (0.34 + 0.22 * jitter(stratum.year, 2)))
    stroke_line(stage.pen, line, color, max(0.03, stage.pixels(1.1)))
  }
}

pub fn paint_ash(stage: Stage, strata: [Stratum]) {
  for band in stage.glacier.ash {
    stratum = strata.first_where(stratum => stratum.year == band.year) else continue
    stage.pen.save()
    stage.pen.global_alpha = stage.pen.global_alpha * 0.55
    fill_between(stage, stratum.top, stratum.bottom, band.volcano.color)
    core = stage.section.contour(stage.camera, stratum.at(0.6))
    stroke_line(stage.pen, core, band.volcano.color, max(0.12, stage.pixels(1.3)))
    stage.pen.restore()
    if stage.camera.scale > 14.0 { paint_grit(stage, stratum, band.volcano.color) }
  }
}

fn paint_grit(stage: Stage, stratum: Stratum, color: Str) {
  stage.pen.begin_path()
  for i in whole(stage.camera.left() * 14.0)..=whole(stage.camera.right() * 14.0) {
    x = (F64(i) + jitter(i, stratum.year)) / 14.0
    y = stage.section.level(x, stratum.at(jitter(i, stratum.year, 1).sqrt()))
    size = 0.02 + 0.05 * jitter(i, stratum.year, 2).powi(3)
    stage.pen.rect(x - size / 2.0, y - size / 2.0, size * 1.4, size)
  }

  fill_with(stage.pen, color)
}
