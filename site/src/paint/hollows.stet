// The shape of the tunnels. Each station is a round hollow, and together they make the scalloped
// walls that meltwater carves.
import ../rules/tunnels { Tunnels }
import ../rules/vector { Vector }
import ./tools { jitter, xy }

// Where the feet go, of someone in the middle of a tunnel. If the floor is too far down to stand
// on, they hang from a rope.
pub data Footing { at: Vector = Vector {}, is_on_rope: Bool = false }

const longest_reach = 2.75

// `back` is the footing in the hollow before this one. At a fork, the ceiling may be open.
pub data Hollow {
  station: Int,
  at: Vector,
  radius: F64,
  footing: Footing = Footing {},
  back: Footing = Footing {},
  has_ceiling: Bool = false,
}

pub fn Hollow.has_floor(self) -> Bool { not @footing.is_on_rope and not @back.is_on_rope }

// The way along the tunnel, from the hollow before.
pub fn Hollow.step(self) -> Vector { @footing.at - @back.at }

pub fn carve(tunnels: Tunnels) -> List<Hollow> {
  rough = List.filled_by(tunnels.stations.size, i => {
    at = Vector.at(tunnels.stations[i].at)
    swell = (at.x / 4.3 + at.y / 6.1).sin() + (at.x / 9.7 - at.y / 3.9).sin()
    Hollow { station: i, at, radius: 1.8 + 0.17 * swell + 0.16 * jitter(i) }
  })

  footings = rough.map(hollow => footing(rough, hollow.at))
  rough.map(hollow => Hollow {
    ..hollow,
    footing: footings[hollow.station],
    back: footings[tunnels.stations[hollow.station].parent],
    has_ceiling: [-0.6, 0.6].all(x => is_solid(rough, hollow.at + xy(x, -hollow.radius - 0.35))),
  })
}

fn is_solid(hollows: [Hollow], at: Vector) -> Bool {
  hollows.all(
    hollow => (hollow.at.x - at.x).abs() > 3.0 or (hollow.at - at).length() > hollow.radius
  )
}

pub fn footing(hollows: [Hollow], middle: Vector) -> Footing {
  var floor = middle.y
  for hollow in hollows {
    across = (hollow.at.x - middle.x).abs()
    if across >= hollow.radius or (hollow.at.y - middle.y).abs() > 4.0 { continue }
    floor = max(floor, hollow.at.y + (hollow.radius * hollow.radius - across * across).sqrt())
  }

  Footing {
    at: xy(middle.x, min(floor, middle.y + longest_reach)),
    is_on_rope: floor > middle.y + longest_reach,
  }
}

expect footing([Hollow { station: 0, at: xy(0.0, 0.0), radius: 2.5 }], xy(1.5, 0.0))
  == Footing { at: xy(1.5, 2.0), is_on_rope: false }

expect footing([Hollow { station: 0, at: xy(0.0, 2.0), radius: 2.0 }], xy(0.0, 0.0))
  == Footing { at: xy(0.0, longest_reach), is_on_rope: true }
