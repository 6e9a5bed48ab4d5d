// Paints the members of a party, each in the dress of its time. Shapes are in meters to the right
// and up from the feet.
import browser
import ../rules/expeditions { Expedition }
import ../rules/vector { Vector }
import ./tools { Pen, fill_circle, fill_shape, stroke_line, xy }

const dark = "#2b2638"
const skin = "#f0bf9b"
const linen = "#f7f0dc"
const wood = "#7a5233"

table coat(expedition: Expedition) -> Str {
  :station => "#e8642c"
  :film    => "#a8456e"
  :ascent  => "#3f6f4a"
  :survey  => "#b5352f"
  :bell    => "#6d5642"
}

// `place` counts from the back of the party.
pub fn paint_member(pen: Pen, expedition: Expedition, place: Int) {
  color = coat(expedition)
  match expedition {
    :station => paint_driller(pen, color)
    :film => if place % 2 == 0 { paint_actress(pen, color) } else { paint_film_hand(pen, color) }
    :ascent => if place == 0 { paint_lady(pen, color) } else { paint_guide(pen, color) }
    :survey => paint_soldier(pen, color)
    :bell => if place % 2 == 0 { paint_farm_woman(pen, color) } else { paint_farmer(pen, color) }
  }
}

fn points(steps: [(F64, F64)]) -> List<Vector> { steps.map(((right, up)) => xy(right, -up)) }
fn shape(pen: Pen, color: Str, corners: [(F64, F64)]) { fill_shape(pen, points(corners), color) }

fn line(pen: Pen, color: Str, width: F64, steps: [(F64, F64)]) {
  stroke_line(pen, points(steps), color, width)
}

fn legs(pen: Pen, above_knee: Str, below_knee: Str, width: F64 = 0.17) {
  for side in [-1.0, 1.0] {
    line(pen, below_knee, 0.14, [(0.21 * side, 0.08), (0.11 * side, 0.45)])
    line(pen, above_knee, width, [(0.11 * side, 0.47), (0.0, 0.82)])
    line(pen, dark, 0.13, [(0.21 * side, 0.06), (0.21 * side + 0.1, 0.06)])
  }
}

fn head_and_arm(pen: Pen, sleeve: Str) {
  line(pen, sleeve, 0.14, [(0.05, 1.3), (0.2, 1.02), (0.45, 1.05)])
  fill_circle(pen, xy(0.06, -1.58), 0.14, skin)
}

fn staff(pen: Pen, color: Str, height: F64) {
  line(pen, color, 0.04, [(0.45, height), (0.52, 0.0)])
}

// The 1990s: a down jacket with a bright band, goggles, a bobble hat and a ski pole.
fn paint_driller(pen: Pen, color: Str) {
  legs(pen, "#2450b8", "#2450b8", width: 0.22)
  line(pen, color, 0.5, [(0.02, 1.0), (0.03, 1.22)])
  line(pen, "#f4f06a", 0.08, [(-0.2, 0.92), (0.24, 0.92)])
  head_and_arm(pen, "#c94d1c")
  line(pen, dark, 0.08, [(0.04, 1.6), (0.19, 1.6)])
  shape(pen, "#19b5b0", [(-0.11, 1.65), (-0.04, 1.83), (0.14, 1.83), (0.22, 1.65)])
  fill_circle(pen, xy(0.05, -1.89), 0.08, "#fff")
  staff(pen, "#c3ccd4", 1.1)
  line(pen, dark, 0.04, [(0.42, 0.14), (0.6, 0.14)])
}

// The 1920s: a cloche hat, and a straight coat that's trimmed with fur.
fn paint_actress(pen: Pen, color: Str) {
  legs(pen, skin, skin)
  shape(pen, color, [(-0.21, 0.45), (-0.17, 1.42), (0.21, 1.42), (0.23, 0.45)])
  line(pen, linen, 0.13, [(-0.2, 0.46), (0.22, 0.46)])
  head_and_arm(pen, color)
  line(pen, linen, 0.17, [(-0.13, 1.42), (0.17, 1.37)])
  shape(pen, "#e3b04b", [(-0.16, 1.5), (-0.1, 1.74), (0.06, 1.81), (0.19, 1.74), (0.25, 1.62)])
}

// The 1920s: a flat cap, a belted jacket and plus fours.
fn paint_film_hand(pen: Pen, color: Str) {
  legs(pen, "#8d7a5c", linen, width: 0.27)
  shape(pen, color, [(-0.2, 0.76), (-0.17, 1.45), (0.21, 1.45), (0.23, 0.76)])
  line(pen, dark, 0.05, [(-0.17, 0.96), (0.2, 0.96)])
  head_and_arm(pen, color)
  shape(pen, "#8d7a5c", [(-0.13, 1.63), (-0.11, 1.77), (0.14, 1.78), (0.36, 1.64)])
}

// The 1860s: a full skirt, a straw hat with ribbons, and an alpenstock.
fn paint_lady(pen: Pen, color: Str) {
  legs(pen, dark, dark)
  shape(pen, color, [
    (-0.55, 0.14), (-0.4, 0.7), (-0.09, 1.02), (-0.14, 1.44), (0.2, 1.44), (0.14, 1.02),
    (0.34, 0.68), (0.44, 0.14),
  ])
  line(pen, linen, 0.05, [(-0.5, 0.26), (0.4, 0.26)])
  head_and_arm(pen, color)
  line(pen, "#d8402f", 0.05, [(-0.08, 1.72), (-0.26, 1.58), (-0.34, 1.38)])
  line(pen, "#ecd38c", 0.06, [(-0.24, 1.72), (0.36, 1.67)])
  line(pen, "#ecd38c", 0.13, [(0.0, 1.76), (0.13, 1.75)])
  staff(pen, wood, 2.0)
}

// The 1860s: knee breeches, a coil of rope, and a felt hat with a feather.
fn paint_guide(pen: Pen, color: Str) {
  legs(pen, wood, "#9a9a94")
  shape(pen, color, [(-0.23, 0.72), (-0.15, 1.45), (0.2, 1.45), (0.25, 0.72)])
  line(pen, "#ecd38c", 0.1, [(-0.1, 1.42), (0.2, 0.86)])
  head_and_arm(pen, color)
  line(pen, linen, 0.04, [(-0.04, 1.74), (-0.2, 2.04)])
  shape(pen, "#4a4034", [
    (-0.2, 1.64), (-0.06, 1.72), (0.02, 1.94), (0.12, 1.94), (0.18, 1.72), (0.32, 1.64),
  ])
  staff(pen, wood, 2.0)
}

// The 1800s: a red tailcoat, a white belt and breeches, tall boots and a plumed bicorne.
fn paint_soldier(pen: Pen, color: Str) {
  legs(pen, linen, dark)
  shape(pen, color, [(-0.36, 0.45), (-0.15, 1.45), (0.2, 1.45), (0.2, 0.94), (-0.04, 0.9)])
  line(pen, linen, 0.05, [(-0.1, 1.4), (0.17, 0.98)])
  head_and_arm(pen, color)
  line(pen, "#e3b04b", 0.08, [(-0.04, 1.4), (0.1, 1.4)])
  line(pen, linen, 0.07, [(0.06, 1.9), (0.04, 2.12)])
  shape(pen, dark, [
    (-0.36, 1.62), (-0.08, 1.9), (0.06, 1.95), (0.2, 1.9), (0.46, 1.62), (0.06, 1.68),
  ])
}

// The 1740s: a linen cap, a shawl, and an apron over a long skirt.
fn paint_farm_woman(pen: Pen, color: Str) {
  legs(pen, wood, "#c58a4e")
  shape(pen, color, [
    (-0.36, 0.18), (-0.13, 1.0), (-0.14, 1.44), (0.2, 1.44), (0.16, 1.0), (0.34, 0.18),
  ])
  shape(pen, linen, [(0.06, 0.34), (0.04, 0.98), (0.17, 0.98), (0.33, 0.34)])
  fill_circle(pen, xy(-0.01, -1.63), 0.18, linen)
  head_and_arm(pen, color)
  shape(pen, "#7c55b8", [(-0.27, 1.02), (-0.13, 1.47), (0.22, 1.44), (0.2, 1.24)])
}

// The 1740s: a tricorne, a wide-skirted coat, stockings and a staff.
fn paint_farmer(pen: Pen, color: Str) {
  legs(pen, dark, linen)
  shape(pen, color, [
    (-0.38, 0.48), (-0.15, 1.0), (-0.15, 1.45), (0.2, 1.45), (0.2, 1.0), (0.33, 0.48),
  ])
  head_and_arm(pen, color)
  line(pen, wood, 0.07, [(-0.08, 1.58), (-0.19, 1.38)])
  shape(pen, dark, [
    (-0.14, 1.64), (-0.27, 1.85), (-0.06, 1.77), (0.06, 1.87), (0.18, 1.77), (0.38, 1.82),
    (0.24, 1.64),
  ])
  staff(pen, wood, 1.35)
}
