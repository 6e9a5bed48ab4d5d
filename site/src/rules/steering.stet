// Where a held key or a drag leads, from any station in the tunnels.
import ./tunnels { Tunnels }
import ./vector { Vector }

// Steering looks this many stations ahead, which is enough to see round a small bend.
const foresight = 7

const single_keys = [Vector { x: 1.0 }, Vector { y: 1.0 }, Vector { x: -1.0 }, Vector { y: -1.0 }]

const diagonals = [
  Vector { x: 1.0, y: 1.0 },
  Vector { x: -1.0, y: 1.0 },
  Vector { x: -1.0, y: -1.0 },
  Vector { x: 1.0, y: -1.0 },
]

// Looking ahead, a short branch can lose every direction to a longer one beside it. So a step that
// no keys would take is given the nearest diagonal, which always takes it and never comes back over
// it.
data Turning { from: Int, to: Int, diagonal: Vector }

// A pull of any strength will do, if it's exactly along the diagonal.
fn Turning.is_along(self, direction: Vector) -> Bool {
  direction.x * @diagonal.x == direction.y * @diagonal.y > 0.0
}

pub type Steering {
  pub readonly tunnels: Tunnels,
  neighbors: List<List<Int>>,
  turnings: List<Turning> = [],
}

pub fn Steering.new(tunnels: Tunnels) -> Steering {
  neighbors = List.filled_by(tunnels.stations.size, station => tunnels.neighbors(station))
  plain = Steering { tunnels, neighbors }
  Steering { ..plain, turnings: plain.missed_steps() }
}

fn Steering.missed_steps(self) -> List<Turning> {
  var missed = List<Turning>()
  for from, neighbors in @neighbors {
    for to in neighbors {
      if (single_keys[..] + diagonals).any(keys => @takes(from, to, keys)) { continue }
      diagonal = diagonals.max_by(keys => @gain(from, to, keys)) else panic("there are four")
      missed.push(Turning { from, to, diagonal })
    }
  }

  missed
}

// Keys that point away from a step don't count, since nobody would think to try them.
fn Steering.takes(self, from: Int, to: Int, keys: Vector) -> Bool {
  @gain(from, to, keys) > 0.001 and @tunnels.route(from, @furthest(from, keys)).has(to)
}

// The step that has been given this direction at a station, if there is one.
pub fn Steering.turning(self, from: Int, direction: Vector) -> Int? {
  @turnings.first_where(turning => turning.from == from and turning.is_along(direction))?.to
}

// The furthest nearby station in this direction, unless there's a turning on the way to it.
pub fn Steering.goal(self, from: Int, direction: Vector) -> Int {
  furthest = @furthest(from, direction)
  for station in @tunnels.route(from, furthest) {
    if @turning(station, direction) is some(branch) { return @goal(branch, direction) }
  }

  furthest
}

// How many meters further one station is than another, in a direction.
fn Steering.gain(self, from: Int, to: Int, direction: Vector) -> F64 {
  (Vector.at(@tunnels.stations[to].at) - Vector.at(@tunnels.stations[from].at)).dot(
    direction.direction()
  )
}

fn Steering.furthest(self, from: Int, direction: Vector) -> Int {
  var nearby: List<Int> = [from], looked_from = 0
  for _ in 0..foresight {
    edge = nearby[looked_from..].flat_map(
      station => @neighbors[station].filter(next => @turning(next, direction) != station)
    )
    looked_from = nearby.size
    nearby.append(edge.filter(station => not nearby.has(station)))
  }

  var goal = from, best = 0.5
  for station in nearby {
    gain = @gain(from, station, direction)
    if gain > best { (goal, best) = (station, gain) }
  }

  goal
}
