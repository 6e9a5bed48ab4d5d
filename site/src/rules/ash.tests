const bands: List<AshBand> = [
  AshBand { volcano: :skarth, year: 2010 },
  AshBand { volcano: :red_nan, year: 1990 },
  AshBand { volcano: :brimmel, year: 1965 },
]

expect describe_age(bands, 2026) == "Ice from after 2010"
expect describe_age(bands, 1990) == "In the ash of 1990"
expect describe_age(bands, 1989) == "Ice from between 1965 and 1990"
expect describe_age(bands, 1964) == "Ice from before 1965"
expect nearest(bands, 1978).year == 1990 and nearest(bands, 1977).year == 1965
expect describe_count(bands, 2026) == "16 layers above the ash of 2010"
expect describe_count(bands, 2000) == "10 layers below the ash of 2010"
expect describe_count(bands, 1999) == "9 layers above the ash of 1990"
expect describe_count(bands, 1990) == "On the ash of 1990"
expect describe_count(bands, 1964) == "1 layer below the ash of 1965"
expect describe_count_from(bands[1], 2009) == "19 layers above the ash"
expect describe_count_from(bands[1], 1990) == "The chalk is on the ash"
expect describe_count_from(bands[1], 1989) == "1 layer below the ash"

test "no year since the first expedition is more than 14 layers from a band" (seed: u16) {
  var rng = random.new(seed)
  erupted = erupt(edit rng)
  expect erupted.map(band => band.year) == erupted.map(band => band.year).sorted().reversed()
  for year in 1730..=2010 { expect (nearest(erupted, year).year - year).abs() <= 14 }
}
