// Every year has a meter of snow, so that answers are easy to work out by hand.
pub fn steady_snow() -> Snow {
  Snow { totals: List.filled_by(present - first_year + 2, i => 100 * i) }
}

test "this year's layer is half made, and each older one lies a year's snow deeper" {
  snow = steady_snow()
  expect snow.layer(2026, 2026) == Layer { top: 0, bottom: 50 }
  expect snow.layer(2025, 2026) == Layer { top: 50, bottom: 150 }
  expect snow.layer(1800, 1810) == Layer { top: 950, bottom: 1050 }
}

test "the layers lie one on another, with no gaps" (seed: u16, year: Year) {
  if year == present { return }
  var rng = random.new(seed)
  snow = Snow(edit rng)
  expect snow.layer(year, present).top == snow.layer(year + 1, present).bottom
}

test "a layer grows and sinks steadily between two midsummers" {
  layers = [2014.5, 2014.75, 2015.25, 2015.75].map(time => {
    steady_snow().layer_at(2015, Instant.near(time)).map(layer => (layer.top, layer.bottom))
  })

  expect layers == [none, some((0, 25)), some((0, 75)), some((25, 125))]
}
