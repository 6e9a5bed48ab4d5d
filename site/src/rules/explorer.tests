import ./tunnels { forked_tunnels }

test "a walk passes through each station on the way, and ends at its goal" {
  tunnels = forked_tunnels()
  var explorer = Explorer(3)
  explorer.head_for(tunnels, 5)
  expect explorer.walk(tunnels, 1.0, _ => false) == []
  expect explorer.position(tunnels).is_near(Vector { x: 23.3 })
  expect explorer.walk(tunnels, 60.0, _ => false) == [2, 1, 4, 5]
  expect not explorer.is_walking() and explorer.position(tunnels) == Vector { x: 10.0, y: 20.0 }
}

fn Vector.is_near(self, other: Vector) -> Bool { (self - other).length() < 0.01 }

test "even one long stride stops at something worth seeing" {
  var explorer = Explorer(3)
  explorer.head_for(forked_tunnels(), 5)
  expect explorer.walk(forked_tunnels(), 60.0, station => station == 1) == [2, 1]
  expect explorer.station == 1 and not explorer.is_walking()
}

test "steering takes the branch that leads that way, and goes nowhere through a wall" {
  var explorer = Explorer(1)
  explorer.steer(Steering(forked_tunnels()), Vector { y: 1.0 })
  expect explorer.way == [4, 5]
  explorer.steer(Steering(forked_tunnels()), Vector { x: 1.0 })
  expect explorer.way == [2, 3]
  explorer.steer(Steering(forked_tunnels()), Vector { y: -1.0 })
  expect explorer.way == []
}

type Order = go(u16) | steer(i8, i8) | halt | walk(u8)

test "no run of orders makes the explorer jump, or leave the tunnels" (orders: List<Order>) {
  tunnels = forked_tunnels()
  var explorer = Explorer(0)
  for order in orders {
    before = explorer.position(tunnels)
    var last = explorer.station, allowed = 0.001
    match order {
      :go(goal) => explorer.head_for(tunnels, Int(goal) % tunnels.stations.size)
      :steer(x, y) => explorer.steer(Steering(tunnels), Vector { x: F64(x), y: F64(y) })
      :halt => explorer.halt()
      :walk(hundredths) => {
        allowed += running_speed * F64(hundredths) / 100.0
        for station in explorer.walk(tunnels, F64(hundredths) / 100.0, _ => false) {
          expect tunnels.are_joined(last, station)
          last = station
        }
      }
    }

    expect explorer.station == last
    expect (explorer.position(tunnels) - before).length() <= allowed
  }
}
