// A whole glacier, which is made afresh from its number each time that the page opens.
import random
import ./ash { AshBand }
import ./expeditions { Relic }
import ./finds { Find, are_lost_together, is_in_place }
import ./flow { Parcel }
import ./ice { Ice }
import ./meltwater { can_be_seen, lamp_reach }
import ./track { trace_back }
import ./tunnels { Tunnels }
import ./column

// There are few enough that the tests can go through every one.
pub const glacier_count = 100

pub type GlacierNumber = Int where 1 <= it <= glacier_count

pub type Glacier {
  pub readonly ice: Ice,
  pub readonly ash: List<AshBand>,
  pub readonly finds: List<Find>,
  pub readonly tunnels: Tunnels,
}
  // Every relic that the notebook lists is here, where the flow has brought it.
  claim @finds.size == Relic.all.size
  claim every i, find in @finds { find.relic == Relic.all[i] and is_in_place(@ice, find) }
  claim are_lost_together(@finds)
  // Every one of them can be seen from a tunnel.
  claim every find in @finds { can_be_seen(@tunnels, find.at) }

pub fn Glacier.new(number: GlacierNumber) -> Glacier {
  var rng = random.new(number)
  ice = Ice(edit rng)
  bands = ash.erupt(edit rng)
  scattered = finds.scatter(ice, edit rng)
  routed = meltwater.route_tunnels(ice, scattered, edit rng)
  Glacier { ice, ash: bands, finds: scattered, tunnels: routed }
}

pub fn Glacier.find(self, relic: Relic) -> Find {
  claim result.relic == relic and @finds.has(result)

  @finds[Int(relic)]
}

// What the lamp shows to someone who stands at a station.
pub fn Glacier.seen_from(self, station: Int) -> List<Relic> {
  // It's everything within 6.5 m, and nothing else.
  claim every relic: Relic {
    result.has(relic) == @tunnels.stations[station].at.is_within(6500, @find(relic).at)
  }

  here = @tunnels.stations[station].at
  @finds.filter(find => here.is_within(lamp_reach, find.at)).map(find => find.relic)
}

// The three rules about a find, put in terms of the very calls that the page makes.
pub proof fn each_find_keeps_the_rules(glacier: Glacier, relic: Relic) {
  spec find = glacier.find(relic)
  claim glacier.ice.year_at(find.at) == find.origin.year
  claim any station in 0..glacier.tunnels.stations.size { glacier.seen_from(station).has(relic) }

  // This is where "Follow the water" and "Walk there" go.
  claim glacier.seen_from(glacier.tunnels.nearest(find.at)).has(relic)
  claim trace_back(glacier.ice.snow, find.parcel)[0]
    == Parcel { year: find.origin.year, along: find.origin.along, burial: 0 }

  spec wall = glacier.ice.column(find.at.x)
  column.the_wall_gives_the_true_year(wall, glacier.ice.snow, find.parcel, find.origin)
}
