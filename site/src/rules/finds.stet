// Scatters the expeditions' belongings on the surface, and lets the ice take them from there.
import random
import ./expeditions { Expedition, Relic }
import ./flow { Origin, Parcel, came_from, carry }
import ./ice { Ice, front }
import ./point { Point, meter }
import ./snow { Year, present }

// No party goes higher than this, where the rock of the valley's head begins.
pub const top_of_trails = 70 * meter

// `origin` is the record of where it was lost. `parcel` and `at` are where it lies today.
pub data Find { key relic: Relic, origin: Origin, parcel: Parcel, at: Point }

// Whether a find lies just where the flow has brought it.
pub spec fn is_in_place(ice: Ice, find: Find) -> Bool {
  find.parcel.year == present
    and came_from(ice.snow, find.parcel, find.origin)
    and find.at.x == find.parcel.along
    and find.at.y == ice.column(find.at.x).level(find.parcel.burial)
}

// Each party loses all of its things within three summers.
pub spec fn are_lost_together(finds: [Find]) -> Bool {
  every one in finds {
    every other in finds {
      if one.relic.expedition == other.relic.expedition { one.origin.year <= other.origin.year + 2 }
    }
  }
}

// There's a find for each relic, in the same order.
pub fn scatter(ice: Ice, edit rng: random.Rng) -> List<Find> {
  claim result.size == Relic.all.size
  claim every i, find in result { find.relic == Relic.all[i] and is_in_place(ice, find) }
  claim are_lost_together(result)

  origins = choose_origins(ice, edit rng)
  var finds = List<Find>()
  for relic in Relic.all {
    origin = origins[Int(relic)]
    parcel = carry(ice.snow, origin, present)
    finds.push(Find { relic, origin, parcel, at: ice.place(parcel) })
  }

  prove every i, find in finds {
    find.origin == origins[i] and Int(find.relic.expedition) == i / 4
  }

  finds
}

// Origins come four to a party, and those four are within two years of each other.
spec fn keep_to_their_summers(origins: [Origin]) -> Bool {
  every i, one in origins {
    every j, other in origins {
      if i / 4 == j / 4 { one.year <= other.year + 2 }
    }
  }
}

// Each party loses one thing in each part of its trail, from the top down.
fn choose_origins(ice: Ice, edit rng: random.Rng) -> List<Origin> {
  claim keep_to_their_summers(result)

  var origins = List<Origin>()
  for done, expedition in Expedition.all {
    invariant origins.size == 4 * done and keep_to_their_summers(origins)

    first_summer = expedition.about - 6 + rng.below(13)
    relics = expedition.relics()
    part = (end_of_trail(ice, first_summer) - top_of_trails) / relics.size
    for i, relic in relics {
      invariant every j in 4 * done..origins.size {
        first_summer <= origins[j].year <= first_summer + 2
      }

      along = top_of_trails + part * i + part / 5 + rng.below(part * 3 / 5)
      origins.push(Origin { year: first_summer + Int(relic.summer), along })
    }
  }

  origins
}

// Anything that was dropped lower than this would be at the ice cliff by now, or in the lake.
fn end_of_trail(ice: Ice, year: Year) -> Int {
  front - 20 * meter - carry(ice.snow, Origin { year, along: 0 }, present).along
}
