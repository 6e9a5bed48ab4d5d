import ./glacier { Glacier, glacier_count }

fn wall_at(glacier: Glacier, station: Int) -> Wall {
  Wall(glacier.ice, glacier.tunnels.stations[station].at)
}

// Takes the same step far more often than the chalk's reach allows.
fn pushed(glacier: Glacier, station: Int, meters: Int, layers_up: Int) -> Chalk {
  var wall = wall_at(glacier, station)
  for _ in 0..100 {
    wall.move_chalk(glacier.ice, wall.chalk.meters + meters, wall.chalk.year + layers_up)
  }

  wall.chalk
}

// The layer slopes, which puts its middle at 253 m along 6.52 m from station 881.
test "the chalk starts at the explorer's meter and layer, and stops 6.5 m from them" {
  glacier = Glacier(1)
  expect wall_at(glacier, 881).chalk == Chalk { meters: 259, year: 2006 }
  expect wall_at(glacier, 880).chalk.meters == 257
  expect (pushed(glacier, 881, -1, 0).meters, pushed(glacier, 881, 1, 0).meters) == (254, 265)
  expect 1989 < pushed(glacier, 881, 0, -1).year <= 1995
}

test "from every place in every glacier, the chalk starts within reach" {
  glacier = Glacier(each(1..=glacier_count))
  for station in glacier.tunnels.stations {
    expect can_reach(glacier.ice, station.at, Wall(glacier.ice, station.at).chalk)
  }
}

test "the chalk doesn't go into the sky, past the cliff or into the bed" {
  glacier = Glacier(1)
  stations = glacier.tunnels.stations
  at_cliff = stations.find_where(station => station.at.x == front) else panic("a tunnel ends there")
  expect pushed(glacier, 0, 0, 1).year == present and pushed(glacier, at_cliff, 1, 0).meters == 620

  bed = glacier.ice.column(400 * meter).bed()
  var wall = Wall(glacier.ice, Point { x: 400 * meter, y: bed - 2 * meter })
  for _ in 0..100 { wall.move_chalk(glacier.ice, 400, wall.chalk.year - 1) }
  expect bed - 400 < wall.chalk.place(glacier.ice).y < bed
}
