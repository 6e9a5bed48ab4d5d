// Tracing a find shows the trail that its expedition took. A hint is a stretch of that trail where
// something else was dropped, and the ice carries the stretch just as it carries the thing.
import ./expeditions { Expedition, Relic }
import ./finds { Find }
import ./flow { Origin, Parcel, Spot, came_from, drift, has_drifted }
import ./glacier { Glacier }
import ./guesses
import ./ice { front }
import ./instant { Instant }
import ./journal { Entry }
import ./point { meter }
import ./snow { Snow }

// Dating any of an expedition's things exactly earns the shorter stretch for the rest.
pub table Precision | length: Int {
  rough             | 80 * meter
  close             | 24 * meter
}

pub data Hint { key relic: Relic, from: Origin, to: Origin }

// The thing isn't always in the middle, or the length of the stretch would hide nothing.
pub fn hint_for(find: Find, precision: Precision) -> Hint {
  claim result.relic == find.relic and brackets(result, find.origin)
  claim result.to.along - result.from.along == precision.length

  percent_before = 15 + find.origin.along.floor_mod(71)
  start = find.origin.along - precision.length * percent_before / 100
  Hint {
    relic: find.relic,
    from: Origin { ..find.origin, along: start },
    to: Origin { ..find.origin, along: start + precision.length },
  }
}

spec fn brackets(hint: Hint, origin: Origin) -> Bool {
  hint.from.year == origin.year == hint.to.year and hint.from.along < origin.along < hint.to.along
}

spec fn is_known(entries: [Entry], expedition: Expedition) -> Bool {
  any entry in entries { entry.is_traced and entry.relic.expedition == expedition }
}

pub spec fn is_sought(entries: [Entry], relic: Relic) -> Bool {
  is_known(entries, relic.expedition) and every entry in entries { entry.relic != relic }
}

// It's none until something of the expedition's has been traced.
pub fn precision_for(glacier: Glacier, entries: [Entry], expedition: Expedition) -> Precision? {
  claim (result is not none) == is_known(entries, expedition)
  claim (result == :close) == any entry in entries {
    entry.is_traced
      and entry.relic.expedition == expedition
      and entry.guess == glacier.find(entry.relic).origin.year
  }

  traced = entries.filter(entry => entry.is_traced and entry.relic.expedition == expedition)
  if traced.is_empty() { return none }
  has_exact_date = traced.any(entry => {
    guesses.is_exact(guesses.year_guessed(entry.guess), glacier.find(entry.relic).origin.year)
  })

  if has_exact_date { :close } else { :rough }
}

// A hint for each thing that's still missing, from each expedition that's known.
pub fn earned(glacier: Glacier, entries: [Entry]) -> List<Hint> {
  claim every hint in result {
    is_sought(entries, hint.relic) and brackets(hint, glacier.find(hint.relic).origin)
  }

  claim every hint in result {
    precision_for(glacier, entries, hint.relic.expedition)?.length
      == hint.to.along - hint.from.along
  }

  claim every find in glacier.finds {
    if is_sought(entries, find.relic) {
      any hint in result { hint.relic == find.relic }
    }
  }

  glacier.finds.filter_map(find => {
    if entries.any(entry => entry.relic == find.relic) { return none }
    hint_for(find, try precision_for(glacier, entries, find.relic.expedition))
  })
}

// A hint as it's shown: the ice between two places that's under this much snow.
pub data Stretch { relic: Relic, from: Int, to: Int, burial: Int }

// The ice cliff is ragged, so a stretch stops a little short of it.
const last_ice = front - 2 * meter

fn Hint.stretch(self, snow: Snow, time: Instant) -> Stretch {
  (from, to) = (drift(snow, @from, time), drift(snow, @to, time))
  Stretch { relic: @relic, from: from.along, to: min(to.along, last_ice), burial: from.burial }
}

// Only a thing within 2 m of the cliff could be cut off, and the tests show that none is.
spec fn holds(stretch: Stretch, spot: Spot) -> Bool {
  stretch.burial == spot.burial
    and stretch.from < spot.along
    and (spot.along < stretch.to or spot.along >= front - 2000)
}

// The hints that have been earned, as they lie at any instant. Each begins when its thing is lost.
pub fn stretches(glacier: Glacier, entries: [Entry], time: Instant) -> List<Stretch> {
  claim every stretch in result {
    origin = glacier.find(stretch.relic).origin
    is_sought(entries, stretch.relic) and origin.year <= time.year and every spot: Spot {
      if has_drifted(glacier.ice.snow, spot, origin, time) { holds(stretch, spot) }
    }
  }

  claim every stretch in result {
    precision_for(glacier, entries, stretch.relic.expedition) is some(precision)
      and stretch.to == min(stretch.from + precision.length, front - 2000)
  }

  claim every find in glacier.finds {
    if is_sought(entries, find.relic) and find.origin.year <= time.year {
      any stretch in result { stretch.relic == find.relic }
    }
  }

  begun = earned(glacier, entries).filter(hint => hint.from.year <= time.year)
  begun.map(hint => hint.stretch(glacier.ice.snow, time))
}

// A hint never misleads. However many years pass, the thing lies between its ends, in their layer.
pub proof fn a_hint_keeps_its_thing(
  snow: Snow,
  hint: Hint,
  origin: Origin,
  from: Parcel,
  thing: Parcel,
  to: Parcel,
) {
  require brackets(hint, origin) and from.year == thing.year == to.year
  require came_from(snow, from, hint.from) and came_from(snow, to, hint.to)
  require came_from(snow, thing, origin)
  claim from.along < thing.along < to.along and from.burial == thing.burial == to.burial
}
