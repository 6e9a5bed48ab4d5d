// A whole glacier, which is made afresh from its number each time that the page opens.
import random
import ./ash { AshBand }
import ./expeditions { Relic }
import ./finds { Find, is_in_place }
import ./ice { Ice }
import ./meltwater { can_be_seen, lamp_reach }
import ./tunnels { Tunnels }

// There are few enough that the tests can go through every one.
pub const glacier_count = 100

pub type GlacierNumber = Int where 1 <= it <= glacier_count

pub type Glacier {
  pub readonly ice: Ice,
  pub readonly ash: List<AshBand>,
  pub readonly finds: List<Find>,
  pub readonly tunnels: Tunnels,
}
  // Every relic that the notebook lists is here, where the flow has brought it.
  claim @finds.size == Relic.all.size
  claim every i, find in @finds { find.relic == Relic.all[i] and is_in_place(@ice, find) }
  // Every one of them can be seen from a tunnel.
  claim every find in @finds { can_be_seen(@tunnels, find.at) }

pub fn Glacier.new(number: GlacierNumber) -> Glacier {
  var rng = random.new(number)
  ice = Ice(edit rng)
  bands = ash.erupt(edit rng)
  scattered = finds.scatter(ice, edit rng)
  routed = meltwater.route_tunnels(ice, scattered, edit rng)
  Glacier { ice, ash: bands, finds: scattered, tunnels: routed }
}

pub fn Glacier.find(self, relic: Relic) -> Find {
  claim result.relic == relic

  @finds[Int(relic)]
}

// What the lamp shows to someone who stands at a station.
pub fn Glacier.seen_from(self, station: Int) -> List<Relic> {
  claim every find in @finds {
    if @tunnels.stations[station].at.is_within(lamp_reach, find.at) { result.has(find.relic) }
  }

  here = @tunnels.stations[station].at
  @finds.filter(find => here.is_within(lamp_reach, find.at)).map(find => find.relic)
}
