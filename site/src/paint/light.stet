// Lights the picture. The light is painted small, on a canvas of its own, and then multiplied over
// the picture, which blurs it and leaves a deep blue wherever there's none.
import browser
import math { pi }
import ../rules/ice { front }
import ../rules/point { to_meters }
import ./figure { Pose }
import ./stage { Stage }
import ./tools { fill_circle, glow, jitter, ramp, rgb, whole, xy }

// The light's canvas has one pixel for this many of the page's.
pub const coarseness = 6.0

const lamplight = rgb(255.0, 226.0, 160.0)
const beam_length = 21.0

// `darkness` is 1 for the full dark of the deep ice, and 0 for none.
pub fn paint_light(stage: Stage, light_pen: CanvasRenderingContext2D, pose: Pose, darkness: F64) {
  strength = darkness * stage.presence() * stage.closeness()
  if strength == 0.0 { return }

  small = Stage { ..stage, pen: light_pen, pixel_ratio: 1.0 / coarseness }
  small.use_meters()
  paint_beam(small, pose)

  // The beam itself only shows in the dark, away from the bright snow at the top.
  depth = pose.feet.y - stage.section.level(pose.feet.x, 0)
  lay_over(stage, light_pen.canvas, :lighter, strength * (0.06 + 0.21 * ramp(depth, 4.0, 22.0)))

  light_pen.global_composite_operation = :lighter
  paint_daylight(small)
  glow(light_pen, pose.lamp(), 13.0, lamplight, 0.8)
  lay_over(stage, light_pen.canvas, :multiply, strength)

  paint_sparkles(stage, pose, strength)
  stage.pen.global_alpha = strength
  glow(stage.pen, pose.lamp(), 0.6, lamplight, 0.9)
  fill_circle(stage.pen, pose.lamp(), 0.07, "#fff")
  stage.pen.global_alpha = 1
}

// Crystals in the ice flash as the beam passes over them.
fn paint_sparkles(stage: Stage, pose: Pose, strength: F64) {
  lamp = pose.lamp()
  stage.pen.fill_style = "#fffbe8"
  for column in whole(lamp.x) - 12..=whole(lamp.x) + 12 {
    for row in whole(lamp.y) - 12..=whole(lamp.y) + 12 {
      at = xy(F64(column) + jitter(column, row, 100), F64(row) + jitter(column, row, 101))
      lit = ramp((at - lamp).direction().dot(pose.aim), 0.86, 0.97)
        * (1.0 - ramp((at - lamp).length(), 4.0, 12.0))
      flash = (
        1.5 * stage.seconds
          + 9.0 * pose.aim.angle()
          + 0.8 * lamp.x
          + 40.0 * jitter(column, row, 102)
      ).sin()
      if lit == 0.0 or flash < 0.6 { continue }
      size = 0.4 * (flash - 0.6)
      stage.pen.global_alpha = strength * lit
      stage.pen.fill_rect(at.x - size / 2.0, at.y - 0.012, size, 0.024)
      stage.pen.fill_rect(at.x - 0.012, at.y - size / 2.0, 0.024, size)
    }
  }
}

fn lay_over(stage: Stage, light: HTMLCanvasElement, mix: GlobalCompositeOperation, strength: F64) {
  stage.pen.save()
  stage.use_pixels()
  stage.pen.global_alpha = strength
  stage.pen.global_composite_operation = mix
  stage.pen.draw_image(light, 0, 0, F64(light.width) * coarseness, F64(light.height) * coarseness)
  stage.pen.restore()
}

// The evening light soaks a little way into the ice, from the surface and from the cliff.
fn paint_daylight(stage: Stage) {
  camera = stage.camera
  ground = xy(camera.center.x, stage.section.level(camera.center.x, 0))
  down = xy(-0.11, 1.0)
  (from, to) = (ground - down * 2.0, ground + down * 38.0)
  fading = stage.pen.create_linear_gradient(from.x, from.y, to.x, to.y)
  fading.add_color_stop(0, "#fff")
  fading.add_color_stop(0.08, "#a9b6de")
  fading.add_color_stop(0.3, "#4068a4")
  fading.add_color_stop(1, "#234684")
  flood(stage, fading)

  cliff = to_meters(front)
  if camera.right() < cliff - 14.0 { return }
  outside = stage.pen.create_linear_gradient(cliff - 14.0, 0, cliff + 1.0, 0)
  outside.add_color_stop(0, "#000")
  outside.add_color_stop(1, "#d8c0b0")
  flood(stage, outside)
}

// The beam has a soft edge, and fades with distance. It covers whatever was on the canvas.
fn paint_beam(stage: Stage, pose: Pose) {
  (pen, lamp) = (stage.pen, pose.lamp())
  cone = pen.create_conic_gradient(pose.aim.angle() + pi, lamp.x, lamp.y)
  for (turn, brightness) in [(0.39, 0.0), (0.42, 0.2), (0.45, 0.85), (0.5, 1.0)] {
    cone.add_color_stop(turn, (lamplight * brightness).css())
    cone.add_color_stop(1.0 - turn, (lamplight * brightness).css())
  }

  pen.global_composite_operation = :source_over
  flood(stage, cone)
  fading = pen.create_radial_gradient(lamp.x, lamp.y, 0, lamp.x, lamp.y, beam_length)
  for step in 0..=4 {
    fading.add_color_stop(F64(step) / 4.0, "rgb(0 0 0 / {ramp(F64(step), -0.5, 4.0)})")
  }

  flood(stage, fading)
}

fn flood(stage: Stage, gradient: CanvasGradient) {
  (camera, size) = (stage.camera, stage.camera.size / stage.camera.scale)
  stage.pen.fill_style = gradient
  stage.pen.fill_rect(camera.left(), camera.top(), 2.0 * size.x, 2.0 * size.y)
}
