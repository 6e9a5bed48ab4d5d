import ./glacier { GlacierNumber, glacier_count }

fn tins_of(number: GlacierNumber) -> List<Tin> {
  glacier = Glacier(number)
  Expedition.all.map(expedition => bury(glacier, expedition))
}

test "each of the first glacier's tins has its own starting meter, summer and place today" {
  expect tins_of(1).map(tin => (tin.meters_from_head(), Int(tin.origin.year), Int(tin.at.x))) == [
    (224, 1995, 259_583),
    (162, 1924, 276_261),
    (229, 1870, 398_134),
    (376, 1806, 599_681),
    (255, 1741, 517_199),
  ]
}

expect tins_of(58).map(tin => tin.meters_from_head()) == [202, 151, 260, 372, 143]
expect tins_of(100).map(tin => tin.meters_from_head()) == [181, 187, 142, 371, 118]

// A slow model of README.md's rule for placing a tin, which is kept apart from `bury` on purpose.
// It drops a tin at every meter, and lets each one flow.
fn plain_origin(glacier: Glacier, expedition: Expedition) -> Origin? {
  year = try expedition.relics().map(relic => glacier.find(relic).origin.year).max()
  var best: Origin? = none, furthest = -1
  for meters in 70..600 {
    origin = Origin { year, along: meters * 1000 }
    at = glacier.ice.place(carry(glacier.ice.snow, origin, present))
    if at.x >= 600_000 { continue }
    to_tunnel = try glacier.tunnels.stations.map(station => station.at.squared_distance(at)).min()
    to_find = try glacier.finds.map(find => find.at.squared_distance(at)).min()
    if 3500 * 3500 <= to_tunnel <= 5000 * 5000 and to_find > furthest {
      (best, furthest) = (origin, to_find)
    }
  }

  best
}

test "every glacier has each party's tin, at the start that a plain search picks" {
  glacier = Glacier(each(1..=glacier_count))
  for expedition in Expedition.all {
    expect bury(glacier, expedition).origin == plain_origin(glacier, expedition)
  }
}

test "every tin is in the ice, in its summer's layer, and rewinds to the meter on its page" {
  glacier = Glacier(each(1..=glacier_count))
  for expedition in Expedition.all {
    tin = bury(glacier, expedition)
    expect glacier.ice.year_at(tin.at) == tin.origin.year
    expect tin.at.y < glacier.ice.column(tin.at.x).bed()
    start = glacier.ice.place(trace_back(glacier.ice.snow, tin.parcel)[0])
    expect start.x == tin.meters_from_head() * meter and glacier.ice.depth_at(start) == 0
  }
}
