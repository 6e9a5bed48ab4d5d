// Tracing a find shows the trail that its expedition took. A hint is a stretch of that trail where
// something else was dropped, and the ice carries the stretch just as it carries the thing.
import ./expeditions { Expedition, Relic }
import ./finds { Find }
import ./flow { Origin, Parcel, came_from }
import ./glacier { Glacier }
import ./journal { Entry }
import ./point { meter }
import ./snow { Snow }

// Dating any of an expedition's things exactly earns the shorter stretch for the rest.
pub table Precision | length: Int {
  rough             | 80 * meter
  close             | 24 * meter
}

pub data Hint { key relic: Relic, from: Origin, to: Origin }

// The thing isn't always in the middle, or the length of the stretch would hide nothing.
pub fn hint_for(find: Find, precision: Precision) -> Hint {
  claim result.relic == find.relic and brackets(result, find.origin)
  claim result.to.along - result.from.along == precision.length

  percent_before = 15 + find.origin.along.floor_mod(71)
  start = find.origin.along - precision.length * percent_before / 100
  Hint {
    relic: find.relic,
    from: Origin { ..find.origin, along: start },
    to: Origin { ..find.origin, along: start + precision.length },
  }
}

spec fn brackets(hint: Hint, origin: Origin) -> Bool {
  hint.from.year == origin.year == hint.to.year and hint.from.along < origin.along < hint.to.along
}

// It's none until something of the expedition's has been traced.
pub fn precision_for(glacier: Glacier, entries: [Entry], expedition: Expedition) -> Precision? {
  traced = entries.filter(entry => entry.is_traced and entry.relic.expedition == expedition)
  if traced.is_empty() { return none }
  if traced.any(entry => entry.guess == glacier.find(entry.relic).origin.year) {
    :close
  } else {
    :rough
  }
}

// A hint for each thing that's still missing, from each expedition that's known.
pub fn earned(glacier: Glacier, entries: [Entry]) -> List<Hint> {
  glacier.finds.filter_map(find => {
    if entries.any(entry => entry.relic == find.relic) { return none }
    hint_for(find, try precision_for(glacier, entries, find.relic.expedition))
  })
}

// A hint never misleads. However many years pass, the thing lies between its ends, in their layer.
pub proof fn a_hint_keeps_its_thing(
  snow: Snow,
  hint: Hint,
  origin: Origin,
  from: Parcel,
  thing: Parcel,
  to: Parcel,
) {
  require brackets(hint, origin) and from.year == thing.year == to.year
  require came_from(snow, from, hint.from) and came_from(snow, to, hint.to)
  require came_from(snow, thing, origin)
  claim from.along < thing.along < to.along and from.burial == thing.burial == to.burial
}
