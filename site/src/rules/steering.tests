import ./explorer { Explorer }
import ./glacier { Glacier, glacier_count }
import ./point { Point }

const eight_directions = [(1, 0), (1, 1), (0, 1), (-1, 1), (-1, 0), (-1, -1), (0, -1), (1, -1)].map(
  ((x, y)) => Vector { x: F64(x), y: F64(y) }
)

const frame = 1.0 / 60.0

// Where the explorer ends up if keys are held for just one frame.
fn tap(steering: Steering, from: Int, direction: Vector) -> Int {
  var walker = Explorer(from)
  walker.steer(steering, direction)
  _ = walker.walk(steering.tunnels, frame, _ => false)
  walker.halt()
  _ = walker.walk(steering.tunnels, 60.0, _ => false)
  walker.station
}

// There's a route between any two stations, so the keys can get from anywhere to anywhere.
test "in every glacier, each step is taken by keys that point less than a right angle from it" {
  set_time_limit(120s)
  steering = Steering(Glacier(each(1..=glacier_count)).tunnels)
  stations = steering.tunnels.stations
  var missed = List<(Int, Int)>()
  for child in 1..stations.size {
    for (from, to) in [(child, stations[child].parent), (stations[child].parent, child)] {
      step = Vector.at(stations[to].at) - Vector.at(stations[from].at)
      is_taken =
        eight_directions.any(keys => step.dot(keys) > 0.0001 and tap(steering, from, keys) == to)
      if not is_taken { missed.push((from, to)) }
    }
  }

  expect missed == []
}

// The stations that a held key leads through, as they're planned in its second frame.
fn held_way(steering: Steering, from: Int, direction: Vector) -> List<Int> {
  var walker = Explorer(from)
  walker.steer(steering, direction)
  _ = walker.walk(steering.tunnels, frame, _ => false)
  walker.steer(steering, direction)
  walker.way
}

type Visit = unseen | open | closed

// A slow frame may get to any station along a way before the keys are asked again.
fn can_go_on_forever(ways: [List<Int>], from: Int, edit visits: List<Visit>) -> Bool {
  if visits[from] != :unseen { return visits[from] == :open }
  visits[from] = :open
  for next in ways[from] {
    if can_go_on_forever(ways, next, edit visits) { return true }
  }

  visits[from] = :closed
  false
}

test "in every glacier, a held key doesn't undo its own step, and comes to rest at any frame rate" {
  set_time_limit(120s)
  steering = Steering(Glacier(each(1..=glacier_count)).tunnels)
  size = steering.tunnels.stations.size
  for keys in eight_directions {
    ways = List.filled_by(size, from => held_way(steering, from, keys))
    var visits = List.filled(size, Visit.unseen)
    for from, way in ways {
      if way.first() is some(next) { expect not way.has(from) and ways[next].first() != from }
      expect not can_go_on_forever(ways, from, edit visits)
    }
  }
}

test "a held key carries the explorer round a bend that doubles back" {
  var tunnels = Tunnels(Point { x: 0, y: 0 })
  bends = [(1000, 0), (500, 1000), (1500, 2000)].map(((x, y)) => Point { x, y })
  _ = tunnels.dig(0, bends, Point { x: 3000, y: 2000 })
  expect held_way(Steering(tunnels), 0, Vector { x: 1.0 }) == [1, 2, 3, 4]
}

test "in every glacier, a turning never diverts a single key, and stops no keys short of a dead end" {
  set_time_limit(120s)
  steering = Steering(Glacier(each(1..=glacier_count)).tunnels)
  plain = Steering { ..steering, turnings: [] }
  for from, neighbors in steering.neighbors {
    for keys in eight_directions {
      (goal, usual) = (steering.goal(from, keys), plain.goal(from, keys))
      if keys.x == 0.0 or keys.y == 0.0 { expect goal == usual }
      if goal == from { expect usual == from or neighbors.size == 1 }
    }
  }
}

// Where the explorer comes to rest if keys are held.
fn hold(steering: Steering, take walker: Explorer, direction: Vector) -> Int {
  loop {
    walker.steer(steering, direction)
    if not walker.is_walking() { return walker.station }
    _ = walker.walk(steering.tunnels, frame, _ => false)
  }
}

const left = Vector { x: -1.0 }
const down_and_left = Vector { x: -1.0, y: 1.0 }

test "Down and Left turn off to the spectacles in passing, and Left keeps to the main tunnel" {
  steering = Steering(Glacier(39).tunnels)
  expect hold(steering, Explorer(332), down_and_left) == 759
  expect tap(steering, 331, left) == 330
}

test "of two branches that are two degrees apart, each can be walked into, and out of again" {
  steering = Steering(Glacier(82).tunnels)
  expect tap(steering, 610, down_and_left) == 611 and tap(steering, 610, left) == 666
  expect hold(steering, Explorer(610), down_and_left) == 614
  expect held_way(steering, 614, Vector { x: 1.0 })[..5] == [613, 612, 611, 610, 609]
}

// Nobody presses two keys in the very same frame.
test "in every glacier, each turning is taken even if either key is pressed 0.1 s before the other" {
  steering = Steering(Glacier(each(1..=glacier_count)).tunnels)
  for turning in steering.turnings {
    for first in [Vector { x: turning.diagonal.x }, Vector { y: turning.diagonal.y }] {
      var walker = Explorer(turning.from)
      walker.steer(steering, first)
      _ = walker.walk(steering.tunnels, 0.1, _ => false)
      expect hold(steering, walker, turning.diagonal)
        == hold(steering, Explorer(turning.to), turning.diagonal)
    }
  }
}
