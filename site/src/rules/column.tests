import ./snow { steady_snow }

fn even_column() -> Column { Column(zone => 7000 + 5000 * zone) }

test "snow is spread evenly through its zone" {
  column = even_column()
  expect [0, 100, 1000, 2500].map(burial => column.level(burial)) == [7000, 7500, 12_000, 19_500]
  expect column.surface() == 7000 and column.bed() == 167_000
}

test "a level gives the year of its layer" {
  years = [0, 7249, 7250, 7749, 7750, 9_000_000].map(y => even_column().year_at(steady_snow(), y))
  expect years == [2026, 2026, 2025, 2025, 2024, first_year]
}

test "a fold that would turn the layers over only squeezes them" {
  column = Column(zone => -9000 * zone)
  expect [0, 1, 1000, bed_burial].map(burial => column.level(burial)) == [0, 1, 1000, 32_000]
}
