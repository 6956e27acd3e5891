import json
import ./samples { across }

test "a design comes back from being saved unchanged" (design: Design) {
  expect json.try_decode<Design>(json.encode(design)) == design
}

test "strokes keep their order as others are changed and removed" {
  var design = Design {}
  design.add([across(30)])
  design.add([across(-30), across(0)])
  design.restyle(1, Style { blade: Blade { depth: 3 } })
  design.remove(0)
  expect design.strokes == [across(-30, depth: 3), across(0)]
}
