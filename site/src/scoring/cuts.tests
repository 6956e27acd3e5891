import ./design { Shape, Sizes }
import ./geometry { distance }
import ./samples { across, line }

fn cuts_for(style: Style, from: (Int, Int) = (0, 50), to: (Int, Int) = (0, -50)) -> List<Cut> {
  cuts_of(Design { strokes: [line(from, to, style: style)] })
}

expect cuts_of(Design {}).is_empty()

test "a plain line is cut just where it was drawn" {
  [cut] = cuts_of(Design { strokes: [across(20, depth: 7, angle: 30)] }) else panic("one cut")
  expect cut.path == [point(-60.0, 20.0), point(60.0, 20.0)]
  expect cut.blade == Blade { depth: 7, angle: 30 }
}

test "a wheat ear is a stem and then mirrored pairs of grains, which point to its tip" {
  cuts = cuts_for(Style { motif: :wheat, pairs: 2 })
  expect cuts.map(cut => cut.part) == [:stem, :grain, :grain, :grain, :grain]
  (left, right) = (cuts[1], cuts[2])
  expect left.path[0] == point(-3.5, 25.0)
  expect left.path[6].x < -10.0 and left.path[6].y < 15.0
  expect distance(right.path[6], point(-left.path[6].x, left.path[6].y)) < 0.001
  expect (left.blade.flap, right.blade.flap) == (:left, :right)
}

test "a leaf is a stem, two edges and then its veins" {
  parts = cuts_for(Style { motif: :leaf, pairs: 2 }).map(cut => cut.part)
  expect parts == [:stem, :edge, :edge, :vein, :vein, :vein, :vein]
}

test "copies go clockwise around the loaf" {
  ends = cuts_for(Style { copies: 4 }, from: (0, -10)).map(cut => cut.path[1].map(n => n.round()))
  expect ends == [point(0.0, -50.0), point(50.0, 0.0), point(0.0, 50.0), point(-50.0, 0.0)]
}

test "grains that would miss the loaf are left out" {
  cuts = cuts_for(Style { motif: :wheat, pairs: 3 }, to: (0, -92))
  expect cuts.size == 5
}

test "no grain, edge or vein leaves the loaf" (shape: Shape, sizes: Sizes, stroke: Stroke) {
  for cut in cuts_of(Design { shape, sizes, strokes: [stroke] }) {
    if cut.part is :line | :stem { continue }
    expect cut.path.all(at => Footprint(shape, sizes).reach(at) < 0.921)
  }
}

// The lines run between the nine points of a small grid, so they often cross or run together.
type Peg = Int where -1 <= it <= 1
type Lines = List<((Peg, Peg), (Peg, Peg))> where it.size <= 6

test "every stroke can be lit by tapping on its middle" (lines: Lines) {
  strokes = lines.map(((from, to)) => line((20 * from.0, 20 * from.1), (20 * to.0, 20 * to.1)))
  cuts = cuts_of(Design { strokes })
  for cut in cuts {
    middle = cut.path[0].mix(cut.path[1], 0.5)
    var lit: Int? = none
    for _ in strokes {
      if lit != cut.stroke { lit = stroke_near(cuts, middle, lit) }
    }

    expect lit == cut.stroke
  }
}
