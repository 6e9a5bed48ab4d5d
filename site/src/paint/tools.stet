// Small things that all of the painting uses.
import browser
import math { tau }
import ../rules/vector { Vector }

pub type Pen = CanvasRenderingContext2D

pub data Color { red: F64, green: F64, blue: F64 }
pub Color is vector

pub fn rgb(red: F64, green: F64, blue: F64) -> Color { Color { red, green, blue } }
pub fn Color.toward(self, other: Color, part: F64) -> Color { self + (other - self) * part }

pub fn Color.css(self, alpha: F64 = 1.0) -> Text {
  "rgb({@red.round()} {@green.round()} {@blue.round()} / {alpha.to_fixed(3)})"
}

// The color that's this far along a row of evenly spaced ones, from 0 to 1.
pub fn blend(colors: [Color], part: F64) -> Color {
  position = part.clamp(0.0, 1.0) * F64(colors.size - 1)
  i = position.floor().to_int_clamped(0, colors.size - 2)
  colors[i].toward(colors[i + 1], position - F64(i))
}

// Rises smoothly from 0 at `from` to 1 at `to`.
pub fn ramp(value: F64, from: F64, to: F64) -> F64 {
  part = ((value - from) / (to - from)).clamp(0.0, 1.0)
  part * part * (3.0 - 2.0 * part)
}

// A number from 0 to 1 that looks random, but is always the same for these arguments. It keeps each
// bubble and star in its place from one frame to the next, without anything being stored.
pub fn jitter(a: Int, b: Int = 0, c: Int = 0) -> F64 {
  var bits = (u32.wrap(a) *% 0x9e3779b1) ^ (u32.wrap(b) *% 0x85ebca77) ^ (u32.wrap(c) *% 0xc2b2ae3d)
  bits = (bits ^ (bits >> 15)) *% 0x2c1b3c6d
  bits = (bits ^ (bits >> 12)) *% 0x297a2d39
  F64(bits ^ (bits >> 15)) / 4_294_967_296.0
}

pub fn whole(value: F64) -> Int { value.floor().to_int_clamped(-1_000_000, 1_000_000) }

// A jagged line from 0 to 1, like a skyline, whose biggest teeth are 1 apart.
pub fn crag(x: F64, seed: Int) -> F64 {
  var total = 0.0, size = 0.5, at = x
  for octave in 0..5 {
    (left, right) = (jitter(whole(at), seed, octave), jitter(whole(at) + 1, seed, octave))
    total += size * (left + (right - left) * (at - at.floor()))
    (size, at) = (size * 0.48, at * 2.1)
  }

  total
}

pub fn add_circle(pen: Pen, center: Vector, radius: F64) {
  pen.move_to(center.x + radius, center.y)
  pen.arc(center.x, center.y, radius, 0, tau)
}

pub fn add_line(pen: Pen, points: [Vector]) {
  for i, point in points {
    if i == 0 { pen.move_to(point.x, point.y) } else { pen.line_to(point.x, point.y) }
  }
}

pub fn fill_with(pen: Pen, color: Str) {
  pen.fill_style = color
  pen.fill()
}

pub fn stroke_with(pen: Pen, color: Str, width: F64) {
  pen.stroke_style = color
  pen.line_width = width
  pen.stroke()
}

pub fn fill_circle(pen: Pen, center: Vector, radius: F64, color: Str) {
  pen.begin_path()
  add_circle(pen, center, radius)
  fill_with(pen, color)
}

pub fn fill_shape(pen: Pen, corners: [Vector], color: Str) {
  pen.begin_path()
  add_line(pen, corners)
  fill_with(pen, color)
}

pub fn stroke_line(pen: Pen, points: [Vector], color: Str, width: F64) {
  pen.begin_path()
  add_line(pen, points)
  stroke_with(pen, color, width)
}

// A soft round light, which fades to nothing at its radius.
pub fn glow(pen: Pen, center: Vector, radius: F64, color: Color, strength: F64) {
  light = pen.create_radial_gradient(center.x, center.y, 0, center.x, center.y, radius)
  for step in 0..=5 {
    part = F64(step) / 5.0
    light.add_color_stop(part, color.css(alpha: strength * (1.0 - part) * (1.0 - part)))
  }

  pen.fill_style = light
  pen.fill_rect(center.x - radius, center.y - radius, 2.0 * radius, 2.0 * radius)
}

pub fn xy(x: F64, y: F64) -> Vector { Vector { x, y } }
