// The tin that each party left on the surface in its last summer. It's placed once the finds and
// the tunnels are there, and by no chance, so it changes nothing else about a glacier.
import ./expeditions { Expedition }
import ./finds { Find, top_of_trails }
import ./flow { Origin, Parcel, came_from, carry }
import ./glacier { Glacier }
import ./ice { Ice }
import ./point { Point, meter }
import ./snow { Year, present }
import ./track { trace_back }
import ./wall { Chalk }
import ./column

// A tin lies short of this today, and between these distances from the nearest tunnel.
const end_of_tins = 600 * meter
const least_cover = 3500
const most_cover = 5000

// A cut reaches this far along its layer, to each side.
const cut_reach = 2 * meter

// As for a find, `origin` is where it was left, and `parcel` and `at` are where it lies today.
pub data Tin { key expedition: Expedition, origin: Origin, parcel: Parcel, at: Point }

// This is the figure on its page of the diary.
pub fn Tin.meters_from_head(self) -> Int { @origin.along / meter }

pub fn Tin.is_struck_by(self, chalk: Chalk) -> Bool {
  claim result == (chalk.year == @origin.year and -2000 <= chalk.meters * 1000 - @at.x <= 2000)

  chalk.year == @origin.year and (chalk.meters * meter - @at.x).abs() <= cut_reach
}

// Something that a party lost in its last summer.
pub fn last_find(glacier: Glacier, expedition: Expedition) -> Find {
  claim glacier.finds.has(result) and result.relic.expedition == expedition
  claim every find in glacier.finds {
    if find.relic.expedition == expedition { find.origin.year <= result.origin.year }
  }

  theirs = glacier.finds.filter(find => find.relic.expedition == expedition)
  theirs.max_by(find => find.origin.year) else panic("every party lost something")
}

pub spec fn has_flowed_from_a_meter(ice: Ice, tin: Tin) -> Bool {
  tin.origin.along % 1000 == 0
    and tin.origin.along >= 70_000
    and tin.parcel.year == present
    and came_from(ice.snow, tin.parcel, tin.origin)
    and tin.at.x == tin.parcel.along < 600_000
    and tin.at.y == ice.column(tin.at.x).level(tin.parcel.burial)
}

pub fn bury(glacier: Glacier, expedition: Expedition) -> Tin {
  // It was left in the party's last summer, at a whole meter, and has flowed like anything else.
  claim result.expedition == expedition
  claim result.origin.year == last_find(glacier, expedition).origin.year
  claim has_flowed_from_a_meter(glacier.ice, result)

  // A tunnel passes near it, and none melts it out.
  claim any station in glacier.tunnels.stations { station.at.is_within(5000, result.at) }
  claim every station in glacier.tunnels.stations {
    station.at.squared_distance(result.at) >= 3500 * 3500
  }

  year = last_find(glacier, expedition).origin.year
  best = every_start(glacier, expedition, year)
    .filter(tin => is_near_a_tunnel(glacier, tin.at))
    .max_by(tin => squared_distance_to_finds(glacier, tin.at))
  best else panic("the tests show that every glacier has a place for each tin")
}

// The tin as it would lie if it had been left at each whole meter. They run downhill, and `max_by`
// takes the first of its equals, so a tie goes uphill.
fn every_start(glacier: Glacier, expedition: Expedition, year: Year) -> List<Tin> {
  claim every tin in result {
    tin.expedition == expedition
      and tin.origin.year == year
      and has_flowed_from_a_meter(glacier.ice, tin)
  }

  // A summer's things are all carried equally far, so the flow is only worked out once.
  from_head = carry(glacier.ice.snow, Origin { year, along: 0 }, present)
  var starts = List<Tin>()
  for meters in top_of_trails / meter..(end_of_tins - from_head.along).ceil_div(meter) {
    origin = Origin { year, along: meters * meter }
    parcel = Parcel { ..from_head, along: origin.along + from_head.along }
    starts.push(Tin { expedition, origin, parcel, at: glacier.ice.place(parcel) })
  }

  starts
}

fn is_near_a_tunnel(glacier: Glacier, at: Point) -> Bool {
  nearest = glacier.tunnels.stations[glacier.tunnels.nearest(at)].at
  least_cover * least_cover <= nearest.squared_distance(at) <= most_cover * most_cover
}

fn squared_distance_to_finds(glacier: Glacier, at: Point) -> Int {
  glacier.finds.map(find => find.at.squared_distance(at)).min() else panic("a glacier has finds")
}

// A tin such as `bury` gives is in its summer's layer, and rewinds to the meter on its page.
pub proof fn each_tin_keeps_the_rules(ice: Ice, tin: Tin) {
  require has_flowed_from_a_meter(ice, tin)
  claim ice.year_at(tin.at) == tin.origin.year
  claim trace_back(ice.snow, tin.parcel)[0]
    == Parcel { year: tin.origin.year, along: tin.meters_from_head() * 1000, burial: 0 }

  column.the_wall_gives_the_true_year(ice.column(tin.at.x), ice.snow, tin.parcel, tin.origin)
}
