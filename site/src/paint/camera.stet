// Which part of the glacier is on the screen.
import ../rules/vector { Vector }

// `scale` is in pixels to a meter, and `size` is the canvas's in pixels.
pub data Camera { center: Vector, scale: F64, size: Vector }

pub fn Camera.to_screen(self, at: Vector) -> Vector { (at - @center) * @scale + @size / 2.0 }
pub fn Camera.to_world(self, pixel: Vector) -> Vector { (pixel - @size / 2.0) / @scale + @center }

pub fn Camera.left(self) -> F64 { @center.x - @size.x / 2.0 / @scale }
pub fn Camera.right(self) -> F64 { @center.x + @size.x / 2.0 / @scale }
pub fn Camera.top(self) -> F64 { @center.y - @size.y / 2.0 / @scale }
pub fn Camera.bottom(self) -> F64 { @center.y + @size.y / 2.0 / @scale }

// Whether anything within `margin` meters of a place is on the screen.
pub fn Camera.shows(self, at: Vector, margin: F64) -> Bool {
  @left() - margin < at.x < @right() + margin and @top() - margin < at.y < @bottom() + margin
}

// Moves part of the way to another view. It's the width of the view that changes steadily, and not
// the scale, so that a place that's in both views stays on the screen all the way.
pub fn Camera.toward(self, target: Camera, part: F64) -> Camera {
  span = 1.0 / @scale + (1.0 / target.scale - 1.0 / @scale) * part

  // A zoom comes to a clean end, since the picture is only sharp while the scale holds still.
  scale = if (span * target.scale - 1.0).abs() < 0.004 { target.scale } else { 1.0 / span }
  Camera { center: @center.toward(target.center, part), scale, size: target.size }
}

const example = Camera {
  center: Vector { x: 100.0, y: 50.0 },
  scale: 10.0,
  size: Vector { x: 800.0, y: 600.0 },
}

expect example.to_screen(Vector { x: 110.0, y: 45.0 }) == Vector { x: 500.0, y: 250.0 }
expect example.to_world(Vector { x: 500.0, y: 250.0 }) == Vector { x: 110.0, y: 45.0 }

expect (example.left(), example.right(), example.top(), example.bottom())
  == (60.0, 140.0, 20.0, 80.0)
