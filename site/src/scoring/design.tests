import json
import ./samples { across }

expect Shape.oval.point_at(Spot { x: 500, y: -250 }) == point(65.0, -20.0)
expect Shape.oval.can_score(point(110.0, 0.0)) and not Shape.round.can_score(point(110.0, 0.0))

test "a spot comes back from millimeters unchanged" (shape: Shape, spot: Spot) {
  expect shape.spot_at(shape.point_at(spot)) == spot
}

test "a design comes back from being saved unchanged" (design: Design) {
  expect json.try_decode<Design>(json.encode(design)) == design
}

test "strokes keep their order as others are changed and removed" {
  var design = Design {}
  design.add([across(30)])
  design.add([across(-30), across(0)])
  design.restyle(1, Style { blade: Blade { depth: 3 } })
  design.remove(0)
  expect design.strokes == [across(-30, depth: 3), across(0)]
}
