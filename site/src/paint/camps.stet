// Paints an expedition on the surface, in the summer that it lost something.
import browser
import ../rules/expeditions { Expedition }
import ../rules/vector { Vector }
import ./costumes
import ./stage { Stage }
import ./tools { fill_circle, fill_shape, jitter, stroke_line, xy }

const dark = "#2b2638"

table party_size(expedition: Expedition) -> Int {
  :station => 2
  :film    => 4
  :ascent  => 2
  :survey  => 3
  :bell    => 6
}

// The party is walking away from the place `x`, and hasn't yet missed anything.
pub fn paint_camp(stage: Stage, expedition: Expedition, x: F64, opacity: F64) {
  stage.pen.save()
  stage.pen.global_alpha = opacity
  match expedition {
    :station => paint_hut_and_drill(stage, ground(stage, x - 5.5))
    :film => paint_film_camera(stage, ground(stage, x - 3.5))
    :ascent => paint_tent(stage, ground(stage, x - 4.5))
    :survey => for i in 0..4 { paint_stake(stage, ground(stage, x - 2.2 - 1.8 * F64(i))) }
    :bell => paint_banner(stage, ground(stage, x + 2.3 + 1.15 * 5.0 + 0.5))
  }

  for i in 0..party_size(expedition) {
    feet = ground(stage, x + 2.3 + 1.15 * F64(i))
    is_child = expedition == :bell and i == 0
    size = if is_child { 0.62 } else { 0.92 + 0.16 * jitter(i, 80) }
    stage.pen.save()
    stage.pen.translate(feet.x, feet.y)
    stage.pen.scale(size, size)
    costumes.paint_member(stage.pen, expedition, i)
    stage.pen.restore()
  }

  stage.pen.restore()
}

fn ground(stage: Stage, x: F64) -> Vector { xy(x, stage.section.level(x, 0)) }

// Shapes are given as steps to the right and up from a place on the ground.
fn from(base: Vector, steps: [(F64, F64)]) -> List<Vector> {
  steps.map(((right, up)) => base + xy(right, -up))
}

fn paint_hut_and_drill(stage: Stage, base: Vector) {
  pen = stage.pen
  hut = from(base, [(-3.2, 0.2), (-3.2, 2.0), (-1.6, 2.7), (0.0, 2.0), (0.0, -0.1)])
  fill_shape(pen, hut, "#c9452f")
  stroke_line(pen, from(base, [(-3.4, 1.95), (-1.6, 2.75), (0.2, 1.95)]), "#fff", 0.2)
  fill_shape(pen, from(base, [(-2.1, 1.1), (-2.1, 1.7), (-1.1, 1.7), (-1.1, 1.1)]), "#ffe2a0")
  tower = [(1.0, -0.1), (1.9, 4.6), (2.8, -0.2), (1.3, 1.4), (2.3, 2.6), (1.65, 3.3)]
  stroke_line(pen, from(base, tower), dark, 0.08)
  stroke_line(pen, from(base, [(1.9, 4.6), (1.9, -0.2)]), dark, 0.04)
}

fn paint_film_camera(stage: Stage, base: Vector) {
  pen = stage.pen
  stroke_line(
    pen,
    from(base, [(-0.55, 0.0), (0.0, 1.4), (0.55, 0.0), (0.0, 1.4), (0.0, 0.0)]),
    "#7a5233",
    0.07,
  )
  fill_shape(pen, from(base, [(-0.35, 1.35), (-0.35, 1.85), (0.35, 1.85), (0.35, 1.35)]), dark)
  fill_shape(pen, from(base, [(0.3, 1.6), (0.7, 1.8), (0.7, 1.4)]), dark)
  for reel in from(base, [(-0.25, 2.05), (0.22, 2.05)]) { fill_circle(pen, reel, 0.24, dark) }
  paint_tent(stage, base + xy(-3.2, -0.25))
}

fn paint_tent(stage: Stage, base: Vector) {
  fill_shape(stage.pen, from(base, [(-1.8, 0.1), (0.0, 2.2), (1.8, -0.2)]), "#e9d3a3")
  fill_shape(stage.pen, from(base, [(-0.5, 0.0), (0.0, 1.7), (0.5, -0.1)]), "#6b5238")
  paint_stake(stage, base + xy(0.0, -1.5))
}

fn paint_stake(stage: Stage, base: Vector) {
  stroke_line(stage.pen, from(base, [(0.0, 0.0), (0.0, 1.6)]), dark, 0.05)
  flutter = 0.06 * (4.0 * stage.seconds + base.x).sin()
  fill_shape(stage.pen, from(base, [(0.0, 1.6), (0.65, 1.42 + flutter), (0.0, 1.2)]), "#d8402f")
}

fn paint_banner(stage: Stage, base: Vector) {
  stroke_line(
    stage.pen,
    from(base, [(0.0, 0.0), (0.0, 3.9), (0.0, 3.4), (-0.5, 3.4), (0.5, 3.4)]),
    dark,
    0.07,
  )
  cloth = [(-0.45, 3.35), (0.45, 3.35), (0.45, 2.1), (0.0, 2.4), (-0.45, 2.1)]
  fill_shape(stage.pen, from(base, cloth), "#7c55b8")
}
