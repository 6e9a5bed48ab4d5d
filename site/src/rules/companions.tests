import ./flow { carry }
import ./glacier { glacier_count }
import ./point { meter }

fn journal_of(traced: [Relic], untraced: [Relic] = [], guess: Int? = none) -> Journal {
  var journal = Journal()
  journal.reach(0, traced + untraced, new_mark: 7)
  for relic in traced { journal.trace(relic, guess) }
  journal
}

// The things that a rewind in the first glacier shows, and then the stretches with their lengths.
fn shown_in(year: F64, journal: Journal, rewound: Relic) -> Text {
  shown = Companions(Glacier(1), journal, rewound, Instant.near(year))
  stretches = shown.stretches.map(it => "{it.relic.name} {(it.to - it.from) / meter}")
  (shown.things.map(thing => "{thing.relic.name}") + stretches).join(", ")
}

// The mug was lost in 1993, the cassette and the goggles in 1994, and the knight in 1995.
test "the mug's companions are hidden until 1996, and end where the map shows them" {
  journal = journal_of([:mug])
  for year in [1993.0, 1994.0, 1995.0, 1995.999] { expect shown_in(year, journal, :mug) == "" }
  expect shown_in(1996.0, journal, :mug) == "cassette 80, goggles 80, knight 80"
  expect Companions(Glacier(1), journal, :mug, instant.today).stretches
    == hints.stretches(Glacier(1), journal.entries, instant.today)
}

test "a traced companion appears in its own summer, and the rest wait for the rewound find's third" {
  journal = journal_of([:mug, :cassette], untraced: [:knight], guess: each(none, some(1990)))
  expect shown_in(1993.999, journal, :mug) == ""
  for year in [1994.0, 1995.0] { expect shown_in(year, journal, :mug) == "cassette" }
  expect shown_in(1996.0, journal, :mug) == "cassette, knight, goggles 80"
  expect shown_in(1996.0, journal, :cassette) == "mug"
  expect shown_in(1997.0, journal, :cassette) == "mug, knight, goggles 80"
}

test "companions that were lost before the rewound find are hidden for as long" {
  journal = journal_of([:chapel_key], guess: 1741)
  for year in [1741.0, 1742.0, 1743.0] { expect shown_in(year, journal, :chapel_key) == "" }
  expect shown_in(1744.0, journal, :chapel_key) == "clog 24, lantern 24, handbell 24"
}

// The proofs are about calls that return, and this sees that each one does.
test "in every glacier, each find's untraced companions appear together, where the flow has them" {
  glacier = Glacier(each(1..=glacier_count))
  for find in glacier.finds {
    found = find.relic.expedition.relics().filter(relic => relic != find.relic)[1]
    (journal, year) = (journal_of([find.relic], untraced: [found]), find.origin.year + 3)
    expect Companions(glacier, journal, find.relic, Instant { year: year - 1, part: 999 })
      == Companions { things: [], stretches: [] }

    shown = Companions(glacier, journal, find.relic, Instant { year })
    at = carry(glacier.ice.snow, glacier.find(found).origin, year)
    expect shown.things
      == [Thing { relic: found, spot: Spot { along: at.along, burial: at.burial } }]
    expect shown.stretches.size == 2
    for stretch in shown.stretches {
      parcel = carry(glacier.ice.snow, glacier.find(stretch.relic).origin, year)
      expect stretch.from < parcel.along < stretch.to and stretch.burial == parcel.burial
    }
  }
}
