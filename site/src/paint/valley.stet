// Paints what's round the ice: the sky, the mountains and the bedrock.
import browser
import ../rules/column { bed_burial }
import ../rules/ice { front }
import ../rules/point { to_meters }
import ../rules/snow { present }
import ../rules/vector { Vector }
import ./stage { Stage }
import ./tools { Color, add_line, crag, fill_shape, jitter, ramp, rgb, stroke_line, whole, xy }

const cliff = to_meters(front)

// Today it's dusk, and the past is seen by the light of a summer morning.
const dusk: List<Color> = [rgb(8.0, 16.0, 46.0), rgb(38.0, 62.0, 122.0), rgb(226.0, 150.0, 142.0)]

const morning: List<Color> = [
  rgb(52.0, 110.0, 186.0), rgb(142.0, 186.0, 222.0), rgb(255.0, 226.0, 184.0),
]

fn daylight(stage: Stage) -> F64 { 1.0 - ramp(stage.year, F64(present) - 30.0, F64(present)) }

pub fn paint_sky(stage: Stage) {
  (pen, camera) = (stage.pen, stage.camera)
  ground = stage.section.level(min(camera.center.x + 0.25 * camera.size.x / camera.scale, cliff), 0)
  if stage.section.level(camera.right(), 0) < camera.top() - 5.0 and camera.right() < cliff - 5.0 {
    return
  }

  stage.use_pixels()
  horizon = camera.to_screen(xy(0.0, ground)).y
  colors = List.filled_by(3, i => dusk[i].toward(morning[i], daylight(stage)))
  sky = pen.create_linear_gradient(0, horizon - 430.0, 0, horizon - 50.0)
  for i, color in colors { sky.add_color_stop(F64(i) / 2.0, color.css()) }
  pen.fill_style = sky
  pen.fill_rect(0, 0, camera.size.x, camera.size.y)

  paint_stars(stage, horizon)
  for range in 0..3 {
    shade = colors[1].toward(colors[0], 0.55 * daylight(stage))
    color = shade.toward(colors[2], 0.3 - 0.12 * F64(range)) * (1.0 - 0.15 * F64(range))
    paint_range(stage, range, horizon, color)
  }

  stage.use_meters()
}

fn paint_stars(stage: Stage, horizon: F64) {
  for i in 0..160 {
    height = 130.0 + 700.0 * jitter(i, 60)
    twinkle = 0.75 + 0.25 * (stage.seconds * (1.0 + 2.0 * jitter(i, 61))).sin()
    brightness = twinkle * ramp(height, 130.0, 320.0) * (1.0 - daylight(stage))
    size = 0.8 + 1.3 * jitter(i, 62).powi(3)
    stage.pen.fill_style = rgb(255.0, 250.0, 235.0).css(alpha: brightness)
    stage.pen.fill_rect(jitter(i, 63) * stage.camera.size.x, horizon - height, size, size)
  }
}

// Nearer ranges are lower and darker, and slide past more quickly.
fn paint_range(stage: Stage, range: Int, horizon: F64, color: Color) {
  (pen, size) = (stage.pen, stage.camera.size)
  shift = stage.camera.center.x * (0.6 + 0.9 * F64(range))
  height = 215.0 - 50.0 * F64(range)
  var ridge: List<Vector> = [xy(-8.0, size.y)]
  for i in whole(shift / 6.0) - 1..=whole((shift + size.x) / 6.0) + 1 {
    x = 6.0 * F64(i)
    ridge.push(xy(x - shift, horizon + 10.0 - height * crag(x / 130.0, range)))
  }

  slope = pen.create_linear_gradient(0, horizon - height * 0.8, 0, horizon)
  slope.add_color_stop(0, color.toward(rgb(255.0, 238.0, 234.0), 0.85 - 0.3 * F64(range)).css())
  slope.add_color_stop(0.6, color.css())
  pen.begin_path()
  add_line(pen, ridge + [xy(size.x + 8.0, size.y)])
  pen.fill_style = slope
  pen.fill()
}

// Keeps all later painting inside the ice, until the pen is restored.
pub fn clip_to_ice(stage: Stage) {
  // The outline has to start inside the ice, even for a view that's wholly beyond the cliff.
  start = min(stage.camera.left(), cliff - 2.0)
  var outline =
    stage.section.stretch(start, stage.camera.right(), 0).filter(point => point.x < cliff)
  top = stage.section.level(cliff, 0)
  for i in 0..=70 {
    outline.push(
      xy(
        cliff + 7.0 * crag(F64(i) / 5.0, 7) * (1.0 - ramp(F64(i), 15.0, 30.0)) + 1.2 * jitter(i, 8),
        top + 2.0 * F64(i),
      )
    )
  }

  outline.push(xy(outline[0].x, top + 140.0))
  stage.pen.begin_path()
  add_line(stage.pen, outline)
  stage.pen.clip()
}

// The top of the rock: the valley's steep head, then the glacier's bed, and then the lake's.
fn bedrock(stage: Stage, x: F64) -> F64 {
  wall = if x > -45.0 { 1.5 * x - 14.0 } else { -81.5 - 0.4 * (x + 45.0) }
  bed = stage.section.level(x, bed_burial) + 14.0 * ramp(x, cliff, cliff + 60.0)
  min(wall + 22.0 * crag(x / 18.0, 5) - 11.0, bed)
}

pub fn paint_bedrock(stage: Stage) {
  (pen, camera) = (stage.pen, stage.camera)
  step = if camera.scale > 10.0 { 0.5 } else { 2.0 }
  var top = List<Vector>()
  for i in whole(camera.left() / step)..=whole(camera.right() / step) + 1 {
    top.push(xy(F64(i) * step, bedrock(stage, F64(i) * step)))
  }

  floor = [
    xy(camera.right() + 2.0, camera.bottom() + 200.0),
    xy(camera.left() - 2.0, camera.bottom() + 200.0),
  ]
  for seam, depth in [0.0, 1.2, 5.0, 13.0, 27.0] {
    line = top.map(point => point + xy(0.0, depth * (0.5 + crag(point.x / 30.0, 10 + seam))))
    fill_shape(
      pen,
      line + floor,
      rgb(54.0, 60.0, 86.0).toward(rgb(13.0, 17.0, 34.0), F64(seam) / 4.0).css(),
    )
  }
}

// A crust of this year's snow softens the top edge.
pub fn paint_crust(stage: Stage) {
  crust = stage.section.contour(stage.camera, 0).filter(point => point.x < cliff)
  stroke_line(stage.pen, crust, "#f6fbff", max(0.16, stage.pixels(2.0)))
}
