import ./flow { Origin, carry }
import ./snow { present }

type Along = Int where 0 <= it <= front
type Recent = Int where 1720 <= it <= present

fn ice_from(seed: Int) -> Ice {
  var rng = random.new(seed)
  Ice(edit rng)
}

test "the wall round a lost thing dates from the year it was lost" (
  seed: u16,
  year: Recent,
  along: Along,
) {
  ice = ice_from(seed)
  today = carry(ice.snow, Origin { year, along }, present)
  expect ice.year_at(ice.place(today)) == year
}

test "every layer is thick enough to count" (seed: u16, year: Recent, along: Along) {
  ice = ice_from(seed)
  layer = ice.snow.layer(year, present)
  column = ice.column(along)
  expect column.level(layer.bottom) - column.level(layer.top) >= 90
}

test "the surface runs downhill" (seed: u16, along: Along) {
  ice = ice_from(seed)
  expect ice.column(along).surface() < ice.column(along + meter).surface()
}
