import random
import ./snow { present, steady_snow }

test "a year buries a thing under its snow, and moves it downhill" {
  origin = Origin { year: 1900, along: 5000 }
  expect carry(steady_snow(), origin, 1900) == Parcel { year: 1900, along: 5000, burial: 0 }
  expect carry(steady_snow(), origin, 1902) == Parcel { year: 1902, along: 7300, burial: 200 }
}

test "deep ice is slower" {
  origin = Origin { year: 1700, along: 0 }
  moved = carry(steady_snow(), origin, 1940).along - carry(steady_snow(), origin, 1939).along
  expect moved == 1150 - 480
}

test "a rewind passes back through each place that a thing has been" (seed: u16, a: Year, b: Year) {
  var rng = random.new(seed)
  snow = Snow(edit rng)
  origin = Origin { year: min(a, b), along: 123_456 }
  today = carry(snow, origin, present)
  expect rewind(snow, today, until: max(a, b)) == carry(snow, origin, max(a, b))
  expect rewind(snow, today) == Parcel { year: origin.year, along: 123_456, burial: 0 }
}
