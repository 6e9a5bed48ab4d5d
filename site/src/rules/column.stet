// One upright line through the ice, which says at what level each amount of burial lies there.
// However the ice is squeezed and folded, it's only ever drawn and read through a Column.
import ./flow { Origin, Parcel, Spot, came_from, has_drifted }
import ./instant { Instant }
import ./point { Millimeters, farthest }
import ./snow { Snow, Year, first_year, present }

// The ice is divided into zones, each of which holds the same amount of snow.
const zone_count = 32
const zone_snow = 1000
pub const bed_burial = zone_count * zone_snow

// `levels` has the y of the surface, and then of the bottom of each zone.
pub type Column { levels: List<Int> }
  claim @levels.size == zone_count + 1
  claim every zone, level in @levels { -farthest <= level <= farthest + zone * zone_snow }
  claim every lower in 0..@levels.size {
    every upper in 0..lower { @levels[upper] + zone_snow <= @levels[lower] }
  }

// A fold may ask for any levels, even ones that cross. Each is pushed down as far as it takes to
// leave a millimeter for every centimeter of snow, so that no layer is ever squeezed to nothing.
pub fn Column.new(wanted_level: fn(Int) -> Millimeters) -> Column {
  var levels: List<Int> = [wanted_level(0)]
  for zone in 0..zone_count {
    levels.push(max(levels[zone] + zone_snow, wanted_level(zone + 1)))
  }

  Column { levels }
}

pub fn Column.surface(self) -> Int { @levels[0] }
pub fn Column.bed(self) -> Int { @levels[zone_count] }

// The y of the ice that's under this much snow.
pub fn Column.level(self, burial: Int) -> Int {
  require burial >= 0

  if burial >= bed_burial { return @bed() + burial - bed_burial }
  zone = burial / zone_snow
  @levels[zone] + (@levels[zone + 1] - @levels[zone]) * (burial % zone_snow) / zone_snow
}

// The year of the layer that's at this level today. Above the surface, that's the present.
pub fn Column.year_at(self, snow: Snow, y: Int) -> Year {
  claim result == first_year or y < @level(snow.layer(result, present).bottom)
  claim every later in result + 1..=present { y >= @level(snow.layer(later, present).bottom) }

  for year in reverse first_year..=present {
    if y < @level(snow.layer(year, present).bottom) { return year }
  }

  first_year
}

pub proof fn more_snow_means_deeper(column: Column, less: Int, more: Int) {
  require 0 <= less < more
  claim column.level(less) < column.level(more)
}

// Layers never change order. In any year and at any place, each layer has some thickness, and lies
// wholly below every layer that fell after it.
pub proof fn layers_keep_their_order(
  column: Column,
  snow: Snow,
  older: Year,
  newer: Year,
  now: Year,
) {
  require older < newer <= now

  spec upper = snow.layer(newer, now)
  spec lower = snow.layer(older, now)
  claim column.level(upper.top) < column.level(upper.bottom)
  claim column.level(upper.bottom) <= column.level(lower.top)
  claim column.level(lower.top) < column.level(lower.bottom)

  more_snow_means_deeper(column, upper.top, upper.bottom)
  more_snow_means_deeper(column, lower.top, lower.bottom)
  if upper.bottom < lower.top { more_snow_means_deeper(column, upper.bottom, lower.top) }
}

// An object always stays in the layer of the year it was lost, wherever and whenever it's seen.
pub proof fn objects_stay_in_their_layer(
  column: Column,
  snow: Snow,
  parcel: Parcel,
  origin: Origin,
) {
  require came_from(snow, parcel, origin)

  spec layer = snow.layer(origin.year, parcel.year)
  claim column.level(layer.top) <= column.level(parcel.burial) < column.level(layer.bottom)

  if layer.top < parcel.burial { more_snow_means_deeper(column, layer.top, parcel.burial) }
  more_snow_means_deeper(column, parcel.burial, layer.bottom)
}

// Both rules hold between the years too, as a rewind shows them.
pub proof fn layers_keep_their_order_in_a_rewind(
  column: Column,
  snow: Snow,
  older: Year,
  newer: Year,
  time: Instant,
) {
  require older < newer
  claim if snow.layer_at(newer, time) is some(upper) {
    snow.layer_at(older, time) is some(lower)
      and column.level(upper.top) < column.level(upper.bottom) <= column.level(lower.top)
      and column.level(lower.top) < column.level(lower.bottom)
  }

  upper = snow.layer_at(newer, time) else return
  lower = snow.layer_at(older, time) else return
  more_snow_means_deeper(column, upper.top, upper.bottom)
  more_snow_means_deeper(column, lower.top, lower.bottom)
  if upper.bottom < lower.top { more_snow_means_deeper(column, upper.bottom, lower.top) }
}

pub proof fn objects_stay_in_their_layer_in_a_rewind(
  column: Column,
  snow: Snow,
  spot: Spot,
  origin: Origin,
  time: Instant,
) {
  require has_drifted(snow, spot, origin, time)
  claim snow.layer_at(origin.year, time) is some(layer)
    and column.level(layer.top) <= column.level(spot.burial) < column.level(layer.bottom)

  layer = snow.layer_at(origin.year, time) else return
  if layer.top < spot.burial { more_snow_means_deeper(column, layer.top, spot.burial) }
  more_snow_means_deeper(column, spot.burial, layer.bottom)
}

// So someone who reads the wall correctly is never told that they're wrong.
pub proof fn the_wall_gives_the_true_year(
  column: Column,
  snow: Snow,
  parcel: Parcel,
  origin: Origin,
) {
  require came_from(snow, parcel, origin) and parcel.year == present

  spec year = column.year_at(snow, column.level(parcel.burial))
  claim year == origin.year

  objects_stay_in_their_layer(column, snow, parcel, origin)
  if origin.year < year {
    layers_keep_their_order(column, snow, origin.year, year, present)
  }
}
