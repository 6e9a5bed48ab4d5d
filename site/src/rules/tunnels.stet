// The meltwater tunnels, as a tree of closely spaced stations that grows from the entrance.
import ./point { Point }

// `parent` is the station before this one on the way from the entrance, which is station 0.
pub data Station { at: Point, parent: Int }

pub type Tunnels { pub readonly stations: List<Station> }
  claim @stations.size >= 1 and @stations[0].parent == 0
  // This is why no tunnel can be cut off from the rest.
  claim every i in 1..@stations.size { 0 <= @stations[i].parent < i }

pub fn Tunnels.new(entrance: Point) -> Tunnels {
  Tunnels { stations: [Station { at: entrance, parent: 0 }] }
}

pub fn Tunnels.has(self, station: Int) -> Bool { 0 <= station < @stations.size }

pub fn Tunnels.are_joined(self, a: Int, b: Int) -> Bool {
  // Two stations are joined only if one was dug from the other.
  spec is_dug = @stations.get(a)?.parent == b or @stations.get(b)?.parent == a
  claim result == (@has(a) and @has(b) and a != b and is_dug)

  @has(a) and @has(b) and a != b and @stations[max(a, b)].parent == min(a, b)
}

pub fn Tunnels.neighbors(self, station: Int) -> List<Int> {
  var found = List<Int>()
  for other in 0..@stations.size {
    if @are_joined(station, other) { found.push(other) }
  }

  found
}

// Digs from a station, by way of `bends`, and returns the new station at `end`.
pub fn Tunnels.dig(edit self, from: Int, bends: [Point], end: Point) -> Int {
  require @has(from)
  claim @has(result) and @stations[result].at == end
  claim every i, station in old @stations { @stations.get(i) == station }

  var last = from
  for at in bends {
    @stations.push(Station { at, parent: last })
    last = @stations.size - 1
  }

  @stations.push(Station { at: end, parent: last })
  @stations.size - 1
}

pub fn Tunnels.nearest(self, to: Point) -> Int {
  claim @has(result)
  claim every station in @stations {
    @stations[result].at.squared_distance(to) <= station.at.squared_distance(to)
  }

  var best = 0
  for i, station in @stations {
    if station.at.squared_distance(to) < @stations[best].at.squared_distance(to) { best = i }
  }

  best
}

// There's a way from any station to any other, which never passes through solid ice.
pub fn Tunnels.route(self, from: Int, to: Int) -> List<Int> {
  require @has(from) and @has(to)
  claim result.first() == from and result.last() == to
  claim every i in 1..result.size { @are_joined(result[i - 1], result[i]) }

  // Both ends climb toward the entrance until they meet.
  var out: List<Int> = [from], back: List<Int> = [to]
  var here = from, there = to
  while here != there {
    invariant @has(here) and out.first() == from and out.last() == here
    invariant @has(there) and back.first() == to and back.last() == there
    invariant every i in 1..out.size { @are_joined(out[i - 1], out[i]) }
    invariant every i in 1..back.size { @are_joined(back[i], back[i - 1]) }

    if here > there {
      here = @stations[here].parent
      out.push(here)
    } else {
      there = @stations[there].parent
      back.push(there)
    }
  }

  out + back[..back.size - 1].reversed()
}
