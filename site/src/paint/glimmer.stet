// Paints a hint, as a glimmer along its layer.
import browser
import ../rules/vector { Vector }
import ./stage { Stage }
import ./tools { add_circle, fill_with, jitter, stroke_line, xy }

pub fn paint_glimmer(stage: Stage, line: [Vector], color: Str) {
  if not line.any(point => stage.camera.shows(point, 2.0)) { return }
  pen = stage.pen
  pen.save()

  // From far off it's a bold stroke, and from near it's faint enough to see the layers through.
  far = 1.0 - stage.closeness()
  pen.global_alpha = 0.7 * far
  stroke_line(pen, line, "#07142b", stage.pixels(9.0))
  pen.global_alpha = 0.14 + 0.86 * far
  stroke_line(pen, line, color, max(0.22, stage.pixels(5.0)))
  pen.global_alpha = 0.1
  stroke_line(pen, line, color, max(0.7, stage.pixels(18.0)))

  pen.global_alpha = stage.closeness()
  pen.begin_path()
  for i, point in line {
    twinkle = max(0.0, (stage.seconds * (1.0 + jitter(i, 90)) + 7.0 * jitter(i, 91)).sin())
    add_circle(pen, point + xy(0.4 * jitter(i, 92), 0.4 * jitter(i, 93) - 0.2), 0.07 * twinkle)
  }

  fill_with(pen, color)
  pen.restore()
}
