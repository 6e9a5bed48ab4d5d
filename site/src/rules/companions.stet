// What a rewind shows of the other things that its find's expedition lost.
import ./expeditions { Relic }
import ./flow { Spot, drift, has_drifted }
import ./glacier { Glacier }
import ./hints { Stretch }
import ./instant { Instant }
import ./journal { Journal }

// By this long after any one of its things, an expedition has lost all the rest.
const years_hidden = 3

// Those that have been found are shown as themselves, and those that are missing by their hints.
pub data Companions { things: List<Thing>, stretches: List<Stretch> }
pub data Thing { relic: Relic, spot: Spot }

spec fn has_thing(shown: Companions, relic: Relic) -> Bool {
  any thing in shown.things { thing.relic == relic }
}

spec fn has_stretch(shown: Companions, relic: Relic) -> Bool {
  any stretch in shown.stretches { stretch.relic == relic }
}

pub fn Companions.new(
  glacier: Glacier,
  journal: Journal,
  rewound: Relic,
  time: Instant,
) -> Companions {
  claim every relic: Relic {
    has_thing(result, relic)
      == (journal.has_found(relic) and has_appeared(glacier, journal, rewound, relic, time))
  }

  claim every relic: Relic {
    has_stretch(result, relic)
      == (hints.is_sought(journal.entries, relic)
        and has_appeared(glacier, journal, rewound, relic, time))
  }

  // Whatever is shown is in its true place.
  claim every thing in result.things {
    has_drifted(glacier.ice.snow, thing.spot, glacier.find(thing.relic).origin, time)
  }

  claim every stretch in result.stretches {
    hints.stretches(glacier, journal.entries, time).has(stretch)
  }

  found = Relic.all.filter(
    relic => journal.has_found(relic) and has_appeared(glacier, journal, rewound, relic, time)
  )
  Companions {
    things: found.map(relic => Thing {
      relic,
      spot: drift(glacier.ice.snow, glacier.find(relic).origin, time),
    }),
    stretches: hints.stretches(glacier, journal.entries, time)
      .filter(stretch => has_appeared(glacier, journal, rewound, stretch.relic, time)),
  }
}

// A thing that appeared in its own summer would give its year away, so only a traced one does.
fn has_appeared(
  glacier: Glacier,
  journal: Journal,
  rewound: Relic,
  relic: Relic,
  time: Instant,
) -> Bool {
  // A traced one appears in its own summer, and all the rest three years after the rewound find's.
  spec from = if journal.has_traced(relic) {
    Int(glacier.find(relic).origin.year)
  } else {
    glacier.find(rewound).origin.year + 3
  }

  claim result
    == (relic != rewound and relic.expedition == rewound.expedition and from <= time.year)

  // Nothing is due before it was lost.
  claim if result { glacier.find(relic).origin.year <= time.year }

  if relic == rewound or relic.expedition != rewound.expedition { return false }
  if journal.has_traced(relic) { return time.year >= glacier.find(relic).origin.year }
  time.year >= glacier.find(rewound).origin.year + years_hidden
}

// Watching things appear tells nothing of a year that's still to be guessed. Two glaciers that
// agree on the years that are known show the same things at every instant.
pub proof fn a_rewind_keeps_untraced_years_secret(
  one: Glacier,
  other: Glacier,
  journal: Journal,
  rewound: Relic,
  time: Instant,
  relic: Relic,
) {
  require every known: Relic {
    if known == rewound or journal.has_traced(known) {
      one.find(known).origin.year == other.find(known).origin.year
    }
  }

  spec in_one = Companions(one, journal, rewound, time)
  spec in_other = Companions(other, journal, rewound, time)
  claim has_thing(in_one, relic) == has_thing(in_other, relic)
  claim has_stretch(in_one, relic) == has_stretch(in_other, relic)
}
