import ./cuts { cuts_of }
import ./design { Design }
import ./geometry { point }
import ./samples { line }

test "a number moves along its cut to keep clear of an earlier one" {
  strokes = [line((0, 0), (80, 0)), line((0, 0), (0, 80)), line((-40, 0), (-80, 0))]
  spots = label_spots(cuts_of(Design { strokes }), 4.0)
  expect spots == [point(0.0, 0.0), point(0.0, 12.0), point(-40.0, 0.0)]
}
