// How the ice moves. Each year buries everything under that year's snow and carries it downhill,
// and each such step can be undone exactly, since it's all in whole numbers.
import ./instant { Instant }
import ./snow { Snow, Year, first_year }

// These are in millimeters a year. The bed holds the ice back, so deep ice is slower.
const surface_speed = 1150
const slowest_speed = 300

// Where and when something was dropped. `along` is in millimeters from the head of the glacier.
pub data Origin { year: Year, along: Int }

// Where something is in a certain year, and how much snow lies over it. It doesn't know its origin.
pub data Parcel { year: Year, along: Int, burial: Int }

// Where something is at an instant, which may be between one year's parcel and the next's.
pub data Spot { along: Int, burial: Int }

pub fn Parcel.toward(self, next: Parcel, time: Instant) -> Spot {
  Spot { along: time.between(@along, next.along), burial: time.between(@burial, next.burial) }
}

fn speed(burial: Int) -> Int {
  max(slowest_speed, surface_speed - burial * burial / 1_200_000)
}

// The snow that falls from the midsummer before this year's up to this year's.
fn snowfall(snow: Snow, year: Year) -> Int {
  require year > first_year

  snow.by_midsummer(year) - snow.by_midsummer(year - 1)
}

// How far the ice has carried something between two years.
pub spec fn distance(snow: Snow, lost: Year, now: Year) -> Int {
  if now <= lost { return 0 }
  distance(snow, lost, now - 1) + speed(snow.by_midsummer(now) - snow.by_midsummer(lost))
}

// Whether this is where the ice has brought something that was dropped at `origin`.
pub spec fn came_from(snow: Snow, parcel: Parcel, origin: Origin) -> Bool {
  origin.year <= parcel.year
    and parcel.burial == snow.by_midsummer(parcel.year) - snow.by_midsummer(origin.year)
    and parcel.along == origin.along + distance(snow, origin.year, parcel.year)
}

// The same, between two midsummers.
pub spec fn has_drifted(snow: Snow, spot: Spot, origin: Origin, time: Instant) -> Bool {
  origin.year <= time.year
    and spot.burial == snow.fallen_by(time) - snow.by_midsummer(origin.year)
    and spot.along == origin.along + distance_by(snow, origin.year, time)
}

pub spec fn distance_by(snow: Snow, lost: Year, time: Instant) -> Int {
  so_far = distance(snow, lost, time.year)
  so_far + (distance(snow, lost, time.next_year()) - so_far) * time.part / 1000
}

// Drops something on the surface, and lets the years pass until `now`.
pub fn carry(snow: Snow, origin: Origin, now: Year) -> Parcel {
  require origin.year <= now
  claim result.year == now and came_from(snow, result, origin)

  var parcel = Parcel { year: origin.year, along: origin.along, burial: 0 }
  while parcel.year < now {
    // Each year adds one term to `distance`, and one year's snow to the burial.
    invariant parcel.year <= now and came_from(snow, parcel, origin)

    parcel.year += 1
    parcel.burial += snowfall(snow, parcel.year)
    parcel.along += speed(parcel.burial)
  }

  parcel
}

// Where something is at any instant since it was dropped.
pub fn drift(snow: Snow, origin: Origin, time: Instant) -> Spot {
  require origin.year <= time.year
  claim has_drifted(snow, result, origin, time)

  carry(snow, origin, time.year).toward(carry(snow, origin, time.next_year()), time)
}

// Runs the years backward until the parcel comes to the surface, or until the year `until`. It's
// told nothing of where the parcel started.
pub fn rewind(snow: Snow, from: Parcel, until: Year = first_year) -> Parcel {
  claim every origin: Origin {
    if came_from(snow, from, origin) and until <= from.year {
      came_from(snow, result, origin) and result.year == max(until, origin.year)
    }
  }

  var parcel = from
  while parcel.burial > 0 and parcel.year > until {
    // Each step back takes off just what that year added, whatever the origin was.
    invariant every origin: Origin {
      if came_from(snow, from, origin) and until <= from.year {
        came_from(snow, parcel, origin) and until <= parcel.year
      }
    }

    parcel.along -= speed(parcel.burial)
    parcel.burial -= snowfall(snow, parcel.year)
    parcel.year -= 1
  }

  parcel
}

// Rewinding returns an object to its recorded starting point.
pub proof fn rewinding_returns_to_the_origin(snow: Snow, origin: Origin, now: Year) {
  require origin.year <= now
  claim rewind(snow, carry(snow, origin, now))
    == Parcel { year: origin.year, along: origin.along, burial: 0 }
}
