import ./flow { carry }
import ./glacier { glacier_count }
import ./snow { present }

fn lengths(entries: [Entry]) -> List<(Relic, Int)> {
  earned(Glacier(1), entries).map(hint => (hint.relic, (hint.to.along - hint.from.along) / meter))
}

test "finding a thing gives no hints until it's traced" {
  expect lengths([]) == [] and lengths([Entry { relic: :mug }]) == []
}

test "only missing companions are hinted at, and an exact date narrows only its own expedition's" {
  entries = [
    Entry { relic: :mug, is_traced: true, guess: 1993 },
    Entry { relic: :goggles },
    Entry { relic: :teapot, is_traced: true, guess: 1869 },
  ]

  expect lengths(entries)
    == [(:cassette, 24), (:knight, 24), (:mitten, 80), (:watch, 80), (:axe, 80)]
}

test "every find lies within its hint today" {
  glacier = Glacier(each(1, 2, 3))
  precision = each(Precision.rough, Precision.close)
  for find in glacier.finds {
    hint = hint_for(find, precision)
    (from, to) =
      (carry(glacier.ice.snow, hint.from, present), carry(glacier.ice.snow, hint.to, present))
    expect from.along < find.at.x < to.along and from.burial == find.parcel.burial
  }
}

// Tracing each party's first thing hints at the rest, and tracing its last hints at the first.
test "in every glacier, each stretch that's shown today holds its thing, well clear of the cliff" {
  glacier = Glacier(each(1..=glacier_count))
  for traced in [0, 3] {
    entries = Expedition.all.map(party => Entry { relic: party.relics()[traced], is_traced: true })
    shown = stretches(glacier, entries, instant.today)
    expect shown.size == 15
    for stretch in shown {
      find = glacier.find(stretch.relic)
      expect stretch.from < find.at.x < min(stretch.to, front - 20 * meter)
      expect stretch.burial == find.parcel.burial
    }
  }
}

test "a stretch starts on the surface in the summer that its thing was lost" {
  entries = [Entry { relic: :mug, is_traced: true }]
  shown = [1993.9, 1994.0, 1995.0].map(time => {
    stretches(Glacier(1), entries, Instant.near(time)).map(it => (it.relic, it.burial > 0))
  })

  expect shown[0] == []
  expect shown[1] == [(:cassette, false), (:goggles, false)]
  expect shown[2] == [(:cassette, true), (:goggles, true), (:knight, false)]
}
