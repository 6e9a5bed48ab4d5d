// The explorer, who only ever moves from one station to the next along the tunnels.
import ./steering { Steering }
import ./tunnels { Tunnels }
import ./vector { Vector }

// These are in meters a second. A long way is taken at a run.
const walking_speed = 5.5
const running_speed = 19.0

pub type Explorer {
  // This is the last station that was reached, and `covered` is how many meters beyond it.
  pub readonly station: Int,
  covered: F64 = 0.0,
  pub readonly way: List<Int> = [],
  pub readonly speed: F64 = 0.0,
}

pub fn Explorer.new(station: Int) -> Explorer { Explorer { station } }

pub fn Explorer.is_walking(self) -> Bool { not @way.is_empty() }

fn place(tunnels: Tunnels, station: Int) -> Vector { Vector.at(tunnels.stations[station].at) }

pub fn Explorer.position(self, tunnels: Tunnels) -> Vector {
  here = place(tunnels, @station)
  next = @way.first() else return here
  here + (place(tunnels, next) - here).direction() * @covered
}

// A step that has been started is always finished, so any new way begins where that step ends.
pub fn Explorer.next_stop(self) -> Int {
  if @covered > 0.0 { @way[0] } else { @station }
}

pub fn Explorer.head_for(edit self, tunnels: Tunnels, goal: Int) {
  route = tunnels.route(@next_stop(), goal)
  @way = route[if @covered > 0.0 { 0 } else { 1 }..]
}

pub fn Explorer.halt(edit self) {
  @way.truncate(if @covered > 0.0 { 1 } else { 0 })
}

// Two keys never go down quite together, so a turning can still be taken during the step past it.
pub fn Explorer.steer(edit self, steering: Steering, direction: Vector) {
  from = steering.turning(@station, direction) else @next_stop()
  @head_for(steering.tunnels, steering.goal(from, direction))
}

// Walks for a while, and returns the stations that were reached. It stops short at the first one
// for which `is_worth_stopping` is true.
pub fn Explorer.walk(
  edit self,
  tunnels: Tunnels,
  seconds: F64,
  is_worth_stopping: fn(Int) -> Bool,
) -> List<Int> {
  wanted = min(running_speed, walking_speed + 0.3 * F64(@way.size))
  @speed = min(wanted, max(@speed, walking_speed) + 9.0 * seconds)
  @covered += @speed * seconds

  var reached = List<Int>()
  while @way.first() is some(next) {
    step = (place(tunnels, next) - place(tunnels, @station)).length()
    if @covered < step { return reached }
    @covered -= step
    @station = @way.remove(0)
    reached.push(@station)
    if is_worth_stopping(@station) { @way.clear() }
  }

  (@covered, @speed) = (0.0, 0.0)
  reached
}
