// What a rewind shows of the other things that its find's expedition lost.
import ./expeditions { Relic }
import ./flow { Spot, drift, has_drifted }
import ./glacier { Glacier }
import ./hints { Stretch }
import ./instant { Instant }
import ./journal { Journal }

// Those that have been found are shown as themselves, and those that are missing by their hints.
pub data Companions { things: List<Thing>, stretches: List<Stretch> }
pub data Thing { relic: Relic, spot: Spot }

spec fn has_thing(shown: Companions, relic: Relic) -> Bool {
  any thing in shown.things { thing.relic == relic }
}

spec fn has_stretch(shown: Companions, relic: Relic) -> Bool {
  any stretch in shown.stretches { stretch.relic == relic }
}

pub fn Companions.new(
  glacier: Glacier,
  journal: Journal,
  rewound: Relic,
  time: Instant,
) -> Companions {
  // A traced one appears in its own summer, and all the rest three years after the rewound find's.
  claim every relic: Relic {
    from = if journal.has_traced(relic) {
      Int(glacier.find(relic).origin.year)
    } else {
      glacier.find(rewound).origin.year + 3
    }

    is_due = relic != rewound and relic.expedition == rewound.expedition and from <= time.year
    has_thing(result, relic) == (is_due and journal.has_found(relic))
      and has_stretch(result, relic) == (is_due and hints.is_sought(journal.entries, relic))
  }

  // Whatever is shown is in its true place.
  claim every thing in result.things {
    has_drifted(glacier.ice.snow, thing.spot, glacier.find(thing.relic).origin, time)
  }

  claim every stretch in result.stretches {
    hints.stretches(glacier, journal.entries, time).has(stretch)
  }

  things = rewound.expedition.relics().filter_map(relic => {
    origin = glacier.find(relic).origin
    if relic == rewound or not journal.has_found(relic) or origin.year > time.year { return none }
    Thing { relic, spot: drift(glacier.ice.snow, origin, time) }
  })

  stretches = hints.stretches(glacier, journal.entries, time)
    .filter(stretch => stretch.relic.expedition == rewound.expedition)
  Companions { things, stretches }
}

// Watching things appear tells nothing of a year that's still to be guessed. Two glaciers that
// agree on the years that are known show the same things at every instant.
pub proof fn a_rewind_keeps_untraced_years_secret(
  one: Glacier,
  other: Glacier,
  journal: Journal,
  rewound: Relic,
  time: Instant,
  relic: Relic,
) {
  require every known: Relic {
    if known == rewound or journal.has_traced(known) {
      one.find(known).origin.year == other.find(known).origin.year
    }
  }

  spec in_one = Companions(one, journal, rewound, time)
  spec in_other = Companions(other, journal, rewound, time)
  claim has_thing(in_one, relic) == has_thing(in_other, relic)
  claim has_stretch(in_one, relic) == has_stretch(in_other, relic)
}
