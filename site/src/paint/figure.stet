// Paints a person, in meters, with the feet at the origin and facing right.
import browser
import ../rules/vector { Vector }
import ./stage { Stage }
import ./tools { Pen, fill_circle, fill_with, stroke_line, xy }

// `stride` is the phase of the legs, and `gait` runs from 0 for standing to 1 for walking. `aim` is
// the direction of the lamp.
pub data Pose {
  feet: Vector,
  aim: Vector,
  stride: F64 = 0.0,
  gait: F64 = 0.0,
  is_on_rope: Bool = false,
}

fn Pose.facing(self) -> F64 {
  if @aim.x < 0.0 { -1.0 } else { 1.0 }
}

const head = xy(0.06, -1.62)

pub fn Pose.lamp(self) -> Vector {
  @feet + xy((head.x + 0.13) * @facing(), head.y - 0.08) + @aim * 0.05
}

pub fn paint_explorer(stage: Stage, pose: Pose) {
  pen = stage.pen
  pen.save()
  pen.global_alpha = stage.presence()
  pen.translate(pose.feet.x, pose.feet.y)
  pen.scale(pose.facing(), 1)

  swing = pose.stride.sin() * pose.gait
  paint_arm(pen, pose, swing, "#b8402a")
  paint_leg(pen, pose, pose.stride + 3.14, "#16213d")
  paint_leg(pen, pose, pose.stride, "#26365e")
  stroke_line(pen, [xy(-0.25, -1.3), xy(-0.27, -1.0)], "#d9a441", 0.32)
  stroke_line(pen, [xy(-0.33, -1.52), xy(-0.18, -1.52)], "#3f7d6e", 0.16)
  stroke_line(pen, [xy(0.02, -1.27), xy(-0.02, -0.92)], "#ee5a36", 0.39)
  paint_head(pen)
  paint_arm(pen, pose, -swing, "#ff7a4d")
  pen.restore()
}

fn paint_leg(pen: Pen, pose: Pose, phase: F64, color: Str) {
  hip = xy(-0.02, -0.82)
  lift = max(0.0, phase.cos()) * pose.gait
  apart = (0.12 + 0.26 * pose.gait) * phase.sin()
  foot = if pose.is_on_rope { xy(0.42, -0.3 + 0.4 * apart) } else { xy(apart, -0.08 - 0.2 * lift) }
  knee = hip.toward(foot, 0.5)
    + if pose.is_on_rope { xy(0.14, -0.18) } else { xy(0.05 + 0.16 * lift, 0.0) }
  stroke_line(pen, [hip, knee, foot], color, 0.19)
  stroke_line(pen, [foot + xy(-0.02, 0.02), foot + xy(0.13, 0.02)], "#0c1226", 0.14)
}

fn paint_arm(pen: Pen, pose: Pose, swing: F64, color: Str) {
  shoulder = xy(0.02, -1.31)
  hand = if pose.is_on_rope {
    xy(0.26, -1.62 + 0.16 * swing)
  } else {
    xy(0.14 + 0.28 * swing, -0.84)
  }

  elbow = shoulder.toward(hand, 0.5)
    + if pose.is_on_rope { xy(0.12, 0.14) } else { xy(-0.08, 0.02) }
  stroke_line(pen, [shoulder, elbow, hand], color, 0.14)
  fill_circle(pen, hand, 0.075, "#1b2747")
}

fn paint_head(pen: Pen) {
  fill_circle(pen, head, 0.15, "#f0bf9b")
  pen.begin_path()
  pen.arc(head.x, head.y - 0.01, 0.185, 2.7, 6.15)
  fill_with(pen, "#fff3d6")
}
