test "a find is listed once, however often it's seen" {
  var journal = Journal {}
  journal.reach(5, [:mug])
  journal.reach(6, [:axe, :mug])
  journal.reach(5, [:mug])
  expect journal.entries.map(entry => entry.relic) == [:mug, :axe]
  expect journal.walked == [5, 6] and journal.station == 5
}

test "a second guess doesn't replace the first, and nothing unfound can be traced" {
  var journal = Journal {}
  journal.reach(5, [:mug])
  journal.trace(:mug, 1990)
  journal.trace(:mug, 1993)
  journal.trace(:axe, 1870)
  expect journal.entries == [Entry { relic: :mug, is_traced: true, guess: 1990 }]
  expect journal.has_traced(:mug) and not journal.has_traced(:axe)
}
