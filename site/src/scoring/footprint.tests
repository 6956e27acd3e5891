import ./samples { usual_oval, usual_round }

expect usual_oval.point_at(Spot { x: 500, y: -250 }) == point(65.0, -20.0)
expect usual_oval.can_score(point(110.0, 0.0)) and not usual_round.can_score(point(110.0, 0.0))

test "a spot comes back from millimeters unchanged" (shape: Shape, sizes: Sizes, spot: Spot) {
  footprint = Footprint(shape, sizes)
  expect footprint.spot_at(footprint.point_at(spot)) == spot
}
