// Points the camera at whatever matters now.
import ./paint/camera { Camera }
import ./rules/vector { Vector }
import ./travel

pub var camera: Camera? = none

// How far the person has zoomed in or out while exploring.
var zoom = 1.0

pub fn zoom_by(factor: F64) { @zoom = (@zoom * factor).clamp(0.3, 2.2) }

pub fn follow(size: Vector, seconds: F64) -> Camera {
  wanted = on_explorer(size)
  moved = @camera?.toward(wanted, 1.0 - (-3.5 * seconds).exp()) else wanted
  @camera = moved
  moved
}

// A larger window shows more ice, and shows it a little larger too.
fn on_explorer(size: Vector) -> Camera {
  scale = 12.0 + (size.x * size.y).sqrt() / 40.0
  Camera { center: travel.ahead(), scale: scale * @zoom, size }
}
