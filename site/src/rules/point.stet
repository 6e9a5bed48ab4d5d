// A place in the cross-section of the glacier, in millimeters. x runs downhill from the head of the
// valley, and y runs down. Whole numbers keep the rules exact.
pub data Point { x: Millimeters, y: Millimeters }

pub const meter = 1000

// Nothing is further off than this, which leaves room to multiply without overflow.
pub const farthest = 1_000_000 * meter

pub type Millimeters = Int where -farthest <= it <= farthest

pub fn Point.squared_distance(self, other: Point) -> Int {
  (@x - other.x) * (@x - other.x) + (@y - other.y) * (@y - other.y)
}

pub fn Point.is_within(self, reach: Millimeters, other: Point) -> Bool {
  // The claims about what can be seen rely on this, so it's written out again for them.
  spec across = other.x - @x
  spec down = other.y - @y
  claim result == (across * across + down * down <= reach * reach)

  @squared_distance(other) <= reach * reach
}

pub fn to_meters(millimeters: Int) -> F64 { F64(millimeters) / F64(meter) }

pub fn to_millimeters(meters: F64) -> Millimeters {
  (meters * F64(meter)).round().to_int_clamped(-farthest, farthest)
}

expect Point { x: 0, y: 0 }.is_within(5, Point { x: -3, y: 4 })
expect not Point { x: 0, y: 0 }.is_within(4, Point { x: -3, y: 4 })
expect to_millimeters(to_meters(-12_345)) == -12_345
