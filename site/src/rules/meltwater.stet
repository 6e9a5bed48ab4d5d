// Routes the tunnels: one main passage from the surface to the ice cliff, a branch to within sight
// of each find that it misses, and a few shafts that let the daylight in.
import math { pi, tau }
import random
import ./finds { Find }
import ./ice { Ice, front }
import ./point { Point, meter }
import ./tunnels { Tunnels }
import ./vector { Vector }

// A find can be seen from this far, through the ice.
pub const lamp_reach = 6500

// A tunnel's middle passes this far above or below a find, and otherwise keeps this clear of one.
const lookout_distance = 3900
const clearance = 3300

const station_spacing = 1.25
const tries = 24

// For this many stations, a tunnel is bound to be near the fork or the mouth at its end.
const end_stations = 8

pub fn can_be_seen(tunnels: Tunnels, at: Point) -> Bool {
  claim result == any station in tunnels.stations { station.at.is_within(6500, at) }

  tunnels.stations.any(station => station.at.is_within(lamp_reach, at))
}

// The main passage begins above the first of the finds, so that there's soon something to see.
pub fn route_tunnels(ice: Ice, finds: [Find], edit rng: random.Rng) -> Tunnels {
  require not finds.is_empty()
  claim every find in finds { can_be_seen(result, find.at) }

  var tunnels = main_passage(ice, finds, edit rng)
  for i, find in finds {
    invariant every done in finds[..i] { can_be_seen(tunnels, done.at) }

    if can_be_seen(tunnels, find.at) { continue }
    dig_branch(edit tunnels, ice, finds, lookout(tunnels, find.at), edit rng)
  }

  for along in [250, 390, 530] {
    mouth = on_surface(ice, (along + rng.below(40)) * meter)
    dig_branch(edit tunnels, ice, finds, mouth, edit rng)
  }

  tunnels
}

fn main_passage(ice: Ice, finds: [Find], edit rng: random.Rng) -> Tunnels {
  first = finds[0].at
  var tunnels = Tunnels(on_surface(ice, first.x - 42 * meter))
  dig_branch(edit tunnels, ice, finds, Point { ..first, y: first.y + lookout_distance }, edit rng)

  // It sinks as it goes, though not steadily.
  legs = (front - first.x) / (70 * meter)
  for leg in 1..=legs {
    from = tunnels.stations.size - 1
    var ends = List.filled_by(tries, _ => {
      short_by = if leg == legs { 0 } else { rng.below(30 * meter) }
      along = first.x + (front - first.x) * leg / legs - short_by
      burial = 5000 + 16_000 * leg / legs - 3000 * (leg % 2) + rng.below(7000)
      Point { x: along, y: ice.column(along).level(burial) }
    })

    // A meander has no room to swerve near its ends, so those that are far from any find come
    // first.
    ends.sort_by(end => finds.any(find => find.at.is_within(4 * clearance, end)))
    course = best_course(tunnels, ice, finds, [from], ends, edit rng)
    _ = tunnels.dig(from, course.bends, course.end)
  }

  tunnels
}

fn on_surface(ice: Ice, along: Int) -> Point { Point { x: along, y: ice.column(along).surface() } }

// It's on the side that faces the tunnels, so that the way there needn't pass through the find.
fn lookout(tunnels: Tunnels, find: Point) -> Point {
  claim result.is_within(lamp_reach, find)

  is_above = tunnels.stations[tunnels.nearest(find)].at.y < find.y
  Point {
    x: find.x,
    y: if is_above { find.y - lookout_distance } else { find.y + lookout_distance },
  }
}

fn dig_branch(edit tunnels: Tunnels, ice: Ice, finds: [Find], end: Point, edit rng: random.Rng) {
  claim tunnels.stations.any(station => station.at == end)
  claim every i, station in old tunnels.stations { tunnels.stations.get(i) == station }

  course = best_course(tunnels, ice, finds, likely_forks(tunnels, end), [end], edit rng)
  _ = tunnels.dig(course.from, course.bends, end)
}

// The stations from which a branch would be short and not too steep, with the best first.
fn likely_forks(tunnels: Tunnels, end: Point) -> List<Int> {
  effort = tunnels.stations.map(station => {
    way = Vector.at(end) - Vector.at(station.at)
    way.length() * (1.0 + 2.2 * way.direction().y.powi(2))
  })

  ranked = List.filled_by(effort.size, i => i).sorted_by(i => effort[i].to_int_clamped())
  List.filled_by(min(tries, ranked.size.ceil_div(4)), i => ranked[4 * i])
}

data Course { from: Int, bends: List<Point>, end: Point }

// Tries ever wider meanders between the forks and the ends, until one runs clear of everything, or
// else settles for the least bad.
fn best_course(
  tunnels: Tunnels,
  ice: Ice,
  finds: [Find],
  forks: [Int],
  ends: [Point],
  edit rng: random.Rng,
) -> Course {
  var best = Course { from: forks[0], bends: [], end: ends[0] }, fewest_faults = Int.max_value()
  for attempt in 0..2 * tries {
    (from, end) = (forks[attempt / 2 % forks.size], ends[attempt % ends.size])
    boldness = 1.0 + F64(attempt) / F64(tries)
    bends = meander(Vector.at(tunnels.stations[from].at), Vector.at(end), boldness, edit rng)
    faults = count_faults(tunnels, ice, finds, bends + [end])
    if faults < fewest_faults {
      (best, fewest_faults) = (Course { from, bends, end }, faults)
    }

    if faults == 0 { break }
  }

  best
}

// Melting a find out, or leaving the ice, is far worse than nearing the surface or another tunnel.
fn count_faults(tunnels: Tunnels, ice: Ice, finds: [Find], bends: [Point]) -> Int {
  var faults = 0
  for i, at in bends {
    if finds.any(find => find.at.is_within(clearance, at)) { faults += 1000 }
    column = ice.column(at.x)
    is_past_fork = i >= end_stations
    is_before_end = i < bends.size - end_stations
    if at.y > column.bed() - 3 * meter or at.y < column.surface() or at.x > front { faults += 1000 }
    if is_past_fork and is_before_end and at.y < column.surface() + 3 * meter { faults += 10 }
    if is_past_fork and tunnels.stations.any(station => station.at.is_within(5500, at)) {
      faults += 1
    }
  }

  faults
}

// Evenly spaced points on a winding line between two ends, which are left out.
fn meander(start: Vector, end: Vector, boldness: F64, edit rng: random.Rng) -> List<Point> {
  length = (end - start).length()
  sideways = Vector { x: start.y - end.y, y: end.x - start.x }.direction()
  width = boldness * min(length / 9.0, 2.5 + 3.5 * rng.float())
  (long_phase, short_phase) = (tau * rng.float(), tau * rng.float())

  var bends = List<Point>(), last = start, covered = 0.0
  while covered < length {
    wave = (covered / 7.5 + long_phase).sin() + 0.3 * (covered / 2.9 + short_phase).sin()
    at = start.toward(end, covered / length)
      + sideways * (width * wave * (pi * covered / length).sin())
    if (at - last).length() >= station_spacing and (end - at).length() >= station_spacing / 2.0 {
      bends.push(at.point())
      last = at
    }

    covered += 0.1
  }

  bends
}
