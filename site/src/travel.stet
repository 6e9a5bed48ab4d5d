// Where the explorer is, where they've been told to go, and where their lamp points.
import ./chimes
import ./paint/figure { Pose }
import ./paint/hollows
import ./progress
import ./rules/expeditions { Relic }
import ./rules/explorer { Explorer }
import ./rules/guide
import ./rules/vector { Vector }
import ./world

// This is a little way in from the entrance, where the sky can still be seen.
const first_station = 9

pub var explorer = Explorer(saved_station())
pub live position = @explorer.position(world.glacier.tunnels)
pub live station = @explorer.station
pub live in_sight = world.glacier.seen_from(@station)

// If two things are in sight, one that's still to be traced comes first.
pub live sighting =
  @in_sight.first_where(relic => not progress.journal.has_traced(relic)) else @in_sight.first()

// The way that a held key or a dragging finger is pulling.
var pull: Vector? = none
pub live is_pulled = @pull is not none

// The lamp turns to this direction, and otherwise faces the way that the explorer last walked.
var gaze = Vector { x: 1.0, y: 0.3 }

pub var pose = Pose { feet: Vector {}, aim: Vector { x: 1.0 } }

fn saved_station() -> Int {
  saved = progress.journal.station else return first_station
  if world.glacier.tunnels.has(saved) { saved } else { first_station }
}

pub fn return_to_saved_place() { @explorer = Explorer(saved_station()) }

pub fn walk_to(place: Vector) {
  tunnels = world.glacier.tunnels
  @pull = none
  @explorer.head_for(tunnels, tunnels.nearest(place.point()))
}

pub fn follow_water() {
  goal = guide.next_goal(world.glacier, progress.journal, @station) else return
  @explorer.head_for(world.glacier.tunnels, goal)
}

pub fn steer(direction: Vector) { @pull = direction }

pub fn let_go() {
  if @is_pulled { halt() }
}

pub fn halt() {
  @pull = none
  @explorer.halt()
}

pub fn look_at(place: Vector) { @gaze = place - @pose.lamp() }

// A place a little further along the way, for the view to lead toward.
pub fn ahead() -> Vector {
  if @explorer.way.size < 2 { return @position }
  Vector.at(world.glacier.tunnels.stations[@explorer.way[min(@explorer.way.size - 1, 3)]].at)
}

pub fn advance(seconds: F64) {
  if @pull is some(direction) { @explorer.steer(world.steering, direction) }
  if @explorer.is_walking() { walk(seconds) }
  move_limbs(seconds)
}

// The explorer stops for anything new, and turns the lamp on it.
fn walk(seconds: F64) {
  if @explorer.way.size >= 2 { @gaze = ahead() - @position }
  for reached in @explorer.walk(world.glacier.tunnels, seconds, at => new_find(at) is not none) {
    if new_find(reached) is some(relic) {
      @pull = none
      chimes.found()
      look_at(Vector.at(world.glacier.find(relic).at))
    }

    progress.reach(world.number, reached, world.glacier.seen_from(reached))
  }
}

fn new_find(from: Int) -> Relic? {
  world.glacier.seen_from(from).first_where(relic => not progress.journal.has_found(relic))
}

fn move_limbs(seconds: F64) {
  footing = hollows.footing(world.caves, @position)
  ease = 1.0 - (-10.0 * seconds).exp()
  gait = if @explorer.is_walking() { 1.0 } else { 0.0 }
  @pose = Pose {
    feet: footing.at,
    aim: @pose.aim.turned_toward(@gaze, ease),
    stride: @pose.stride + seconds * (7.0 + 0.6 * @explorer.speed) * @pose.gait,
    gait: @pose.gait + (gait - @pose.gait) * ease,
    is_on_rope: footing.is_on_rope,
  }
}
