// Paints the places where the tunnels meet the open air: the shafts' mouths, and the lake.
import browser
import ../rules/column { bed_burial }
import ../rules/ice { front }
import ../rules/point { to_meters }
import ./hollows { Hollow }
import ./stage { Stage }
import ./tools { crag, fill_shape, jitter, rgb, stroke_line, whole, xy }

const cliff = to_meters(front)

fn lake_level(stage: Stage) -> F64 { stage.section.level(cliff, bed_burial) - 7.0 }

// This is painted behind the ice.
pub fn paint_lake(stage: Stage) {
  (pen, camera, level) = (stage.pen, stage.camera, lake_level(stage))
  if camera.right() < cliff - 12.0 { return }

  for (seed, height, color) in [
    (20, 95.0, "#27345f"), (21, 55.0, "#1c284d"), (22, 22.0, "#141e3c"),
  ] {
    steps = whole((camera.right() - cliff) / 2.0) + 9
    shore = List.filled_by(steps, i => {
      x = cliff - 12.0 + 2.0 * F64(i)
      xy(x, level - height * (0.25 + 0.75 * crag(x / 45.0, seed)))
    })

    fill_shape(
      pen,
      shore + [xy(camera.right() + 6.0, level + 1.0), xy(cliff - 12.0, level + 1.0)],
      color,
    )
  }

  water = pen.create_linear_gradient(0, level, 0, level + 20.0)
  water.add_color_stop(0, "#63c5cf")
  water.add_color_stop(1, "#123c62")
  pen.fill_style = water
  pen.fill_rect(cliff - 12.0, level, camera.right() - cliff + 14.0, 40.0)
  for i in 0..9 { paint_floe(stage, i, level) }
}

fn paint_floe(stage: Stage, number: Int, level: F64) {
  middle = xy(cliff + 16.0 + 24.0 * (F64(number) + jitter(number, 23)), level)
  size = 1.5 + 3.0 * jitter(number, 24)
  corners = [xy(-1.0, 0.0), xy(-0.7, -0.6), xy(0.2, -0.85), xy(0.6, -0.4), xy(1.1, 0.0)]
  fill_shape(stage.pen, corners.map(corner => middle + corner * size), "#e2f4fc")
  keel = corners.map(corner => middle + xy(corner.x, -1.6 * corner.y) * size)
  fill_shape(stage.pen, keel, "rgb(190 236 248 / 0.45)")
}

// A tripod stands over each shaft to hold its rope, and the main passage ends in a waterfall.
pub fn paint_mouths(stage: Stage, hollows: [Hollow]) {
  if stage.presence() < 1.0 { return }
  for hollow in hollows {
    if not stage.camera.shows(hollow.at, 60.0) { continue }
    if hollow.at.x == cliff { paint_waterfall(stage, hollow) }
    if (hollow.at.y - stage.section.level(hollow.at.x, 0)).abs() < 0.01 {
      paint_tripod(stage, hollow)
    }
  }
}

fn paint_tripod(stage: Stage, mouth: Hollow) {
  top = mouth.at - xy(0.0, 2.6)
  (left, right) = (mouth.at.x - 2.6, mouth.at.x + 2.6)
  legs = [xy(left, stage.section.level(left, 0)), top, xy(right, stage.section.level(right, 0))]
  stroke_line(stage.pen, legs, "#c9a377", 0.1)
  stroke_line(stage.pen, [top - xy(0.0, 0.9), mouth.footing.at - xy(0.0, 1.5)], "#f0a85a", 0.045)
  fill_shape(stage.pen, [top - xy(0.0, 0.9), top + xy(0.8, -0.65), top - xy(0.0, 0.4)], "#ee5a36")
}

fn paint_waterfall(stage: Stage, mouth: Hollow) {
  lip = mouth.footing.at
  drop = max(0.0, lake_level(stage) - lip.y)
  for strand in 0..5 {
    throw = (0.7 + 0.16 * F64(strand)) * drop.sqrt()
    arc = List.filled_by(
      13,
      i => lip + xy(throw * F64(i) / 12.0, drop * (F64(i) / 12.0).powi(2) - 0.15),
    )
    stroke_line(stage.pen, arc, "rgb(200 242 255 / 0.35)", max(0.3, stage.pixels(1.0)))
  }
}
