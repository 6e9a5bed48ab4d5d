// 0 - 1 - 2 - 3 run east, ten meters apart, and 1 - 4 - 5 run straight down.
pub fn forked_tunnels() -> Tunnels {
  var tunnels = Tunnels(Point { x: 0, y: 0 })
  _ = tunnels.dig(0, [Point { x: 10_000, y: 0 }, Point { x: 20_000, y: 0 }], Point {
    x: 30_000,
    y: 0,
  })

  _ = tunnels.dig(1, [Point { x: 10_000, y: 10_000 }], Point { x: 10_000, y: 20_000 })
  tunnels
}

expect forked_tunnels().route(3, 5) == [3, 2, 1, 4, 5]
expect forked_tunnels().route(5, 0) == [5, 4, 1, 0]
expect forked_tunnels().route(2, 2) == [2]
expect forked_tunnels().neighbors(1) == [0, 2, 4]
expect forked_tunnels().neighbors(0) == [1]
expect forked_tunnels().nearest(Point { x: 14_000, y: 9000 }) == 4
