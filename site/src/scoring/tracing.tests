import ./design { Spot }
import ./geometry { point }

fn traced(track: [(Int, Int)]) -> List<Spot> {
  trail = trail_of(:round, track.map(((x, y)) => point(F64(x), F64(y)))) else return []
  trail
}

expect traced([]).is_empty()
expect traced([(0, 0), (3, 0)]).is_empty()
expect traced([(-120, 110), (120, 110)]).is_empty()

expect traced([(-50, 0), (-20, 1), (20, -1), (50, 0)])
  == [Spot { x: -500, y: 0 }, Spot { x: 500, y: 0 }]

expect traced([(-50, 0), (0, -20), (50, 0)]).any(spot => spot.y < -180)

test "a slash from beyond the loaf is trimmed to its top" {
  [from, to] = traced([(-150, 0), (150, 0)]) else panic("a straight line has two spots")
  expect -920 <= from.x <= -915 and 915 <= to.x <= 920
}

test "whatever the hand does, the cut is on the loaf" (track: List<(i8, i8)>) {
  spots = traced(track.map(((x, y)) => (Int(x), Int(y))))
  expect spots.all(spot => spot.x * spot.x + spot.y * spot.y <= 921 * 921)
}
