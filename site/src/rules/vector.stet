import math { pi, tau }
import ./point { Point, to_meters, to_millimeters }

// A place or a direction in meters, for curves and pictures, where nothing has to be exact.
pub data Vector { x: F64 = 0.0, y: F64 = 0.0 }
pub Vector is vector

pub fn Vector.at(point: Point) -> Vector { Vector { x: to_meters(point.x), y: to_meters(point.y) } }
pub fn Vector.point(self) -> Point { Point { x: to_millimeters(@x), y: to_millimeters(@y) } }

pub fn Vector.length(self) -> F64 { (@x * @x + @y * @y).sqrt() }
pub fn Vector.angle(self) -> F64 { @y.atan2(@x) }
pub fn Vector.dot(self, other: Vector) -> F64 { @x * other.x + @y * other.y }

// A vector of zero has no direction, and stays zero.
pub fn Vector.direction(self) -> Vector {
  if @length() == 0.0 { self } else { self / @length() }
}

pub fn Vector.toward(self, other: Vector, part: F64) -> Vector { self + (other - self) * part }

// The direction that's part of the way round to another, by the shorter way.
pub fn Vector.turned_toward(self, other: Vector, part: F64) -> Vector {
  angle = @angle() + ((other.angle() - @angle() + pi).floor_mod(tau) - pi) * part
  Vector { x: angle.cos(), y: angle.sin() }
}

expect Vector { x: -1.0, y: 1.0 }.turned_toward(Vector { x: -1.0, y: -1.0 }, 0.5).x < -0.999
