// What every part of a picture is painted from.
import browser
import ../rules/glacier { Glacier }
import ../rules/instant { Instant }
import ../rules/snow { Year, present }
import ../rules/vector { Vector }
import ./camera { Camera }
import ./section { Section }
import ./tools { Pen, ramp }

// `year` runs smoothly between midsummers during a rewind. `seconds` drives whatever twinkles.
pub data Stage {
  pen: Pen,
  pixel_ratio: F64,
  camera: Camera,
  glacier: read Glacier,
  section: read Section,
  year: F64,
  seconds: F64,
}

pub fn Stage.time(self) -> Instant { Instant.near(@year) }

pub fn Stage.begin(self) {
  @use_meters()
  @pen.line_cap = :round
  @pen.line_join = :round
}

// After this, the pen works in meters.
pub fn Stage.use_meters(self) {
  origin = @camera.to_screen(Vector {}) * @pixel_ratio
  scale = @camera.scale * @pixel_ratio
  @pen.set_transform(scale, 0, 0, scale, origin.x, origin.y)
}

pub fn Stage.use_pixels(self) { @pen.set_transform(@pixel_ratio, 0, 0, @pixel_ratio, 0, 0) }

// This many pixels, in meters.
pub fn Stage.pixels(self, count: F64) -> F64 { count / @camera.scale }

pub fn Stage.layer_middle(self, year: Year, x: F64) -> Vector {
  @section.layer_middle(@glacier.ice.snow, year, x)
}

// This is 1 today and 0 in the past, where there are no tunnels and no explorer.
pub fn Stage.presence(self) -> F64 { ramp(@year, F64(present) - 2.0, F64(present)) }

// This is 1 when the view is close enough for fine detail, and 0 when it's far off.
pub fn Stage.closeness(self) -> F64 { ramp(@camera.scale, 5.0, 16.0) }
