import random
import ../scoring/design { Design, Shape, Sizes, Stroke }
import ../scoring/samples { across, line, through, usual_oval }
import ./oven

test "raw dough is the size of its shape" {
  outline = Loaf.raw(usual_oval).outline
  expect outline[0].is_near(130.0, 0.001) and outline[24].is_near(80.0, 0.001)
}

test "raw dough of any size has a smooth edge" (shape: Shape, sizes: Sizes) {
  footprint = Footprint(shape, sizes)
  loaf = Loaf.raw(footprint)
  expect loaf.extent().x.is_near(footprint.half_width, 0.001)
  expect loaf.extent().y.is_near(footprint.half_height, 0.001)
  count = loaf.outline.size
  for i in 1..count {
    between = outward(2 * i - 1, 2 * count) * ((loaf.outline[i - 1] + loaf.outline[i]) / 2.0)
    expect footprint.reach(between).is_near(1.0, 0.002)
  }
}

test "a cut starts shut, opens while the loaf rises, and then stays as it is" {
  bake = oven.bake(Design { strokes: [across(0)] })
  widths = [0.0, 5.0, 18.0, 40.0].map(minute => Loaf.at(bake, minute).gashes[0].widest())
  expect widths[0] == 0.0 and 0.0 < widths[1] < widths[2] and widths[2] == widths[3]
}

test "a loaf spreads most at right angles to its cut" {
  outline = Loaf.at(oven.bake(Design { strokes: [across(0)] }), 40.0).outline
  expect 100.0 < outline[0] < outline[24] < 125.0
}

test "a lower blade raises a higher ear, and an upright one raises none" {
  heights = [90, 60, 25].map(angle => {
    opened = Loaf.at(
      oven.bake(Design { proofing: :tired, strokes: [across(0, angle: angle)] }),
      40.0,
    ).gashes[0]
    opened.ear_height(opened.widest())
  })

  expect heights[0] < 0.001 and 3.0 < heights[1] < heights[2] < 10.0
}

// How far the lips of some level cuts reach, away from the baker and toward them.
fn outer_lips(strokes: [Stroke]) -> (F64, F64) {
  var far = 0.0, near = 0.0
  for gash in gashes_at(oven.bake(Design { proofing: :tired, strokes }), 40.0) {
    for rib in gash.ribs {
      (far, near) = (min(far, rib.at.y - rib.width / 2.0), max(near, rib.at.y + rib.width / 2.0))
    }
  }

  (far, near)
}

test "a drag that passes near itself gapes as wide as its passes would, one by one" {
  set_time_limit(120s)
  var dice = random.new(u64(each(0..6)))
  var places = List<(Int, Int)>(), passes = List<Stroke>()
  var x = 50 + dice.below(30), y = 0
  for _ in 0..2 + dice.below(3) {
    places += [(x, y), (-x, y)].list()
    passes.push(line((x, y), (-x, y)))
    (x, y) = (-x, y + dice.below(3))
  }

  // Passes that are 1 mm apart may cut the same springs, and that gash may be drawn along either.
  (together, apart) = (outer_lips([through(places)]), outer_lips(passes))
  expect together.0.is_near(apart.0, 1.1) and together.1.is_near(apart.1, 1.1)
}
