import ../scoring/geometry { point }

test "a tear grows at whichever tip is nearer, and not from its side" {
  var tear = Tear.across(point(0.0, 0.0), point(0.0, 1.0))
  for i, at in [point(3.0, 0.0), point(-3.0, 1.0), point(6.0, 0.0), point(2.0, 1.0)] {
    tear.add(i, at)
  }

  expect tear.spine.map(at => at.x) == [-3.0, -0.5, 0.5, 3.0, 6.0]
  expect tear.springs == [0, 1, 2, 3]
  expect tear.reaches(point(9.0, 0.0)) and not tear.reaches(point(2.0, -4.0))
}
