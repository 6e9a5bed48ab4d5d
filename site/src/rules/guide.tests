import ./explorer { Explorer }

test "following the water finds everything, in any glacier" {
  glacier = Glacier(each(1, 2, 50, 100))
  var journal = Journal(), walker = Explorer(0)
  for _ in Relic.all {
    goal = next_goal(glacier, journal, walker.station) else panic("there's more to do")
    walker.head_for(glacier.tunnels, goal)
    for station in walker.walk(glacier.tunnels, 1000.0, _ => false) {
      journal.reach(station, glacier.seen_from(station), new_mark: 7)
    }
  }

  expect Relic.all.all(relic => journal.has_found(relic))
  for relic in Relic.all[1..] { journal.trace(relic, none) }
  last = next_goal(glacier, journal, walker.station) else panic("the mug is still to be traced")
  expect glacier.seen_from(last).has(:mug)
  journal.trace(:mug, none)
  expect next_goal(glacier, journal, last) is none and advice(journal, 0) is none
}

test "the advice follows the journal" {
  var journal = Journal()
  expect advice(journal, 0)?.starts_with("Click or tap") == true
  journal.reach(1, [:mug], new_mark: 7)
  expect advice(journal, 0)?.starts_with("Something that you passed") == true
  journal.trace(:mug, none)
  expect advice(journal, 3)?.starts_with("Open the map") == true
  journal.reach(2, [:knight], new_mark: 7)
  journal.trace(:knight, none)
  expect advice(journal, 2) is none
  expect advice(journal, 0)?.starts_with("Other expeditions") == true
}
