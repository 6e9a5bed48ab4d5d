import ./flow { carry }
import ./snow { present }

fn lengths(entries: [Entry]) -> List<(Relic, Int)> {
  earned(Glacier(1), entries).map(hint => (hint.relic, (hint.to.along - hint.from.along) / meter))
}

test "finding a thing gives no hints until it's traced" {
  expect lengths([]) == [] and lengths([Entry { relic: :mug }]) == []
}

test "only missing companions are hinted at, and an exact date narrows only its own expedition's" {
  entries = [
    Entry { relic: :mug, is_traced: true, guess: 1993 },
    Entry { relic: :goggles },
    Entry { relic: :teapot, is_traced: true, guess: 1869 },
  ]

  expect lengths(entries)
    == [(:cassette, 24), (:knight, 24), (:mitten, 80), (:watch, 80), (:axe, 80)]
}

test "every find lies within its hint today" {
  glacier = Glacier(each(1, 2, 3))
  precision = each(Precision.rough, Precision.close)
  for find in glacier.finds {
    hint = hint_for(find, precision)
    (from, to) =
      (carry(glacier.ice.snow, hint.from, present), carry(glacier.ice.snow, hint.to, present))
    expect from.along < find.at.x < to.along and from.burial == find.parcel.burial
  }
}
