import ./flow { Origin, carry }
import ./snow { present }

type Along = Int where 0 <= it <= front
type Recent = Int where 1720 <= it <= present

fn ice_from(seed: Int) -> Ice {
  var rng = random.new(seed)
  Ice(edit rng)
}

test "the wall round a lost thing dates from the year it was lost" (
  seed: u16,
  year: Recent,
  along: Along,
) {
  ice = ice_from(seed)
  today = carry(ice.snow, Origin { year, along }, present)
  expect ice.year_at(ice.place(today)) == year
}

pub fn thickness(ice: Ice, year: Year, along: Int) -> Int {
  layer = ice.snow.layer(year, present)
  column = ice.column(along)
  column.level(layer.bottom) - column.level(layer.top)
}

// That's the least snowfall, squeezed as far as a column allows.
test "every layer is at least 7 cm thick" (seed: u16, year: Recent, along: Along) {
  expect thickness(ice_from(seed), year, along) >= 70
}

expect thickness(ice_from(70), 1728, 7654) == 89 and thickness(ice_from(1), 1765, 34_000) == 70

test "the surface runs downhill" (seed: u16, along: Along) {
  ice = ice_from(seed)
  expect ice.column(along).surface() < ice.column(along + meter).surface()
}
