// The way that a find has come, which is worked out by rewinding it from where it lies.
import ./flow { Origin, Parcel, Spot, came_from, has_drifted, rewind }
import ./instant { Instant }
import ./snow { Snow, present }

// Where it was in each year, from the surface to today.
pub fn trace_back(snow: Snow, today: Parcel) -> List<Parcel> {
  claim every origin: Origin {
    if came_from(snow, today, origin) {
      result.size == today.year - origin.year + 1
        and result[0] == Parcel { year: origin.year, along: origin.along, burial: 0 }
        and every i, parcel in result {
          parcel.year == origin.year + i and came_from(snow, parcel, origin)
        }
    }
  }

  lost = rewind(snow, today).year
  var track = List<Parcel>()
  for year in lost..=today.year { track.push(rewind(snow, today, until: year)) }
  track
}

// Where a find is at an instant of its rewind.
pub fn spot_on(track: [Parcel], time: Instant) -> Spot {
  require not track.is_empty() and 0 <= time.year - track[0].year < track.size

  i = time.year - track[0].year
  track[i].toward(track[min(i + 1, track.size - 1)], time)
}

// At every instant of a rewind, a find is just where the flow had brought it by then.
pub proof fn a_rewind_retraces_the_flow(snow: Snow, today: Parcel, origin: Origin, time: Instant) {
  require came_from(snow, today, origin) and today.year == present and origin.year <= time.year
  claim has_drifted(snow, spot_on(trace_back(snow, today), time), origin, time)
}
