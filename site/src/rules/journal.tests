test "a find is listed once, however often it's seen" {
  var journal = Journal {}
  journal.reach(5, [:mug])
  journal.reach(6, [:axe, :mug])
  journal.reach(5, [:mug])
  expect journal.entries.map(entry => entry.relic) == [:mug, :axe]
  expect journal.walked == [5, 6] and journal.station == 5
}

test "a second guess doesn't replace the first, and nothing unfound can be traced" {
  var journal = Journal {}
  journal.reach(5, [:mug])
  journal.trace(:mug, 1990)
  journal.trace(:mug, 1993)
  journal.trace(:axe, 1870)
  expect journal.entries == [Entry { relic: :mug, is_traced: true, guess: 1990 }]
  expect journal.has_traced(:mug) and not journal.has_traced(:axe)
}

test "walking past a traced find doesn't allow another guess" {
  var journal = Journal {}
  journal.reach(5, [:mug])
  journal.trace(:mug, 1990)
  journal.reach(5, [:mug])
  journal.trace(:mug, 1993)
  expect journal.entries == [Entry { relic: :mug, is_traced: true, guess: 1990 }]
}

test "a journal is written just as the first release wrote it" {
  var journal = Journal(glacier: 42)
  journal.reach(5, [:mug, :axe])
  journal.trace(:mug, 1990)
  entries = `[{"relic":"mug","is_traced":true,"guess":1990},{"relic":"axe","is_traced":false}]`
  expect json.encode(journal) == `{"glacier":42,"entries":` + entries + `,"station":5,"walked":[5]}`
}

// With only three relics, a save often lists one twice.
type FewRelics = Int where 0 <= it < 3

test "a save that repeats a find keeps it once, with its first guess" (
  listed: List<(FewRelics, Bool, u8)>,
) {
  entries = listed.map(((i, is_traced, guess)) => {
    Entry {
      relic: Relic.all[i],
      is_traced,
      guess: if is_traced { 1800 + Int(guess) } else { none },
    }
  })

  var expected = List<Entry>()
  for entry in entries {
    if expected.any(kept => kept.relic == entry.relic) { continue }
    expected.push(
      entries.first_where(other => other.relic == entry.relic and other.is_traced) else entry
    )
  }

  expect json.try_decode<Journal>(json.encode(Save { entries }))?.entries == expected
}
