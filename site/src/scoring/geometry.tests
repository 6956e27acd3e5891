const corner: List<Point> = [point(0.0, 0.0), point(30.0, 0.0), point(30.0, 10.0)]

expect length(corner) == 40.0
expect point_along(corner, 0.5) == point(20.0, 0.0)
expect point_along(corner, 1.0) == point(30.0, 10.0)
expect heading_along(corner, 0.9) == point(0.0, 1.0)
expect left_of(point(1.0, 0.0)) == point(0.0, -1.0)
expect resampled(corner, 25.0) == [point(0.0, 0.0), point(20.0, 0.0), point(30.0, 10.0)]
expect smoothed(corner, 1) == [point(0.0, 0.0), point(22.5, 2.5), point(30.0, 10.0)]
expect distance_to_path(corner, point(15.0, -4.0)) == 4.0
expect distance_to_path(corner, point(33.0, 14.0)) == 5.0

test "a path is split where it doubles back, and not at a corner or a small hook" {
  (start, turn, end) = (point(0.0, 0.0), point(30.0, 0.0), point(10.0, 2.0))
  expect swings([start, turn, end]) == [[start, turn].list(), [turn, end].list()]
  expect swings([start, turn, point(28.0, 0.0)]).size == 1
  expect swings(corner) == [corner]
}

test "a path that goes nowhere can still be measured" {
  dot = [point(3.0, 4.0), point(3.0, 4.0)]
  expect resampled(dot, 2.0) == dot
  expect distance_to_path(dot, point(0.0, 0.0)) == 5.0
}
