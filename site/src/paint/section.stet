// The ice's columns at even steps along the glacier, which are worked out once for all the frames.
import ../rules/column { Column }
import ../rules/flow { Spot }
import ../rules/ice { Ice, front }
import ../rules/point { to_meters, to_millimeters }
import ../rules/snow { Snow, Year, present }
import ../rules/vector { Vector }
import ./camera { Camera }
import ./tools { whole }

const step = 0.5

// It runs a little past the front, since the cliff is ragged.
pub const length = to_meters(front) + 8.0

pub type Section { columns: List<Column> }

pub fn Section.new(ice: Ice) -> Section {
  count = whole(length / step) + 1
  Section { columns: List.filled_by(count, i => ice.column(to_millimeters(F64(i) * step))) }
}

fn Section.index(self, x: F64) -> Int { whole(x / step).clamp(0, @columns.size - 1) }

// The y of the ice that's under this much snow.
pub fn Section.level(self, x: F64, burial: Int) -> F64 {
  i = @index(x)
  left = to_meters(@columns[i].level(burial))
  right = to_meters(@columns[@index(x + step)].level(burial))
  left + (right - left) * (x / step - F64(i)).clamp(0.0, 1.0)
}

pub fn Section.place(self, spot: Spot) -> Vector {
  x = to_meters(spot.along)
  Vector { x, y: @level(x, spot.burial) }
}

// The middle of a year's layer, as it lies today.
pub fn Section.layer_middle(self, snow: Snow, year: Year, x: F64) -> Vector {
  layer = snow.layer(year, present)
  Vector { x, y: @level(x, (layer.top + layer.bottom) / 2) }
}

// A line across the screen, through the ice that's under this much snow.
pub fn Section.contour(self, camera: Camera, burial: Int) -> List<Vector> {
  @stretch(camera.left(), camera.right(), burial, stride: stride_for(camera))
}

// Such a line that covers just the ice between two places.
pub fn Section.stretch(self, from: F64, to: F64, burial: Int, stride: Int = 1) -> List<Vector> {
  var points = List<Vector>()
  for n in @index(from) / stride..=@index(to) / stride + 1 {
    i = min(n * stride, @columns.size - 1)
    points.push(Vector { x: F64(i) * step, y: to_meters(@columns[i].level(burial)) })
  }

  points
}

// From far off, most columns can be skipped.
fn stride_for(camera: Camera) -> Int {
  if camera.scale > 40.0 {
    1
  } else if camera.scale > 12.0 {
    2
  } else if camera.scale > 4.0 {
    4
  } else {
    6
  }
}
