// Where a held key or a drag leads, from any station in the tunnels.
import ./tunnels { Tunnels }
import ./vector { Vector }

// Steering looks this many stations ahead, which is enough to see round a small bend.
const foresight = 7

pub type Steering { pub readonly tunnels: Tunnels, neighbors: List<List<Int>> }

pub fn Steering.new(tunnels: Tunnels) -> Steering {
  neighbors = List.filled_by(tunnels.stations.size, station => tunnels.neighbors(station))
  Steering { tunnels, neighbors }
}

// How many meters further one station is than another, in a direction.
fn Steering.gain(self, from: Int, to: Int, direction: Vector) -> F64 {
  (Vector.at(@tunnels.stations[to].at) - Vector.at(@tunnels.stations[from].at)).dot(
    direction.direction()
  )
}

// Whichever nearby station is furthest in this direction.
pub fn Steering.goal(self, from: Int, direction: Vector) -> Int {
  var nearby: List<Int> = [from], looked_from = 0
  for _ in 0..foresight {
    edge = nearby[looked_from..].flat_map(station => @neighbors[station])
    looked_from = nearby.size
    nearby.append(edge.filter(station => not nearby.has(station)))
  }

  var goal = from, best = 0.5
  for station in nearby {
    gain = @gain(from, station, direction)
    if gain > best { (goal, best) = (station, gain) }
  }

  goal
}
