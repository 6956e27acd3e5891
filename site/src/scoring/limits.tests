import ./footprint { Footprint }
import ./design { Shape, Sizes, Stroke, Style }
import ./geometry { point, turned }
import ./samples { line }
import ./tracing { trails_of }

fn reaching(x: Int, y: Int) -> Design {
  Design { strokes: [Stroke { trail: [Spot { x: 0, y: 0 }, Spot { x, y }] }] }
}

fn reloaded(design: Design) -> Design? { read_design(json.encode(design)) }

test "a stored design may have 240 cuts, counting its repeats, and no more" {
  var design = Design {
    strokes: List.filled(30, line((0, 9), (0, 50), style: Style { copies: 8 })),
  }

  expect reloaded(design) == design
  design.add([line((0, 0), (50, 0))])
  expect reloaded(design) is none
}

test "a stored stroke may reach the edge of the top, and no further" {
  for design in [reaching(0, -921), reaching(651, 651)] { expect reloaded(design) == design }
  for design in [reaching(0, -922), reaching(652, 651)] { expect reloaded(design) is none }
}

test "a drawn stroke always fits, and none of its repeats leaves the top" (
  shape: Shape,
  sizes: Sizes,
  later_sizes: Sizes,
  style: Style,
  track: List<(i8, i8)>,
) {
  trails = trails_of(Footprint(shape, sizes), track.map(((x, y)) => point(F64(x), F64(y)) * 1.5))
  design = Design { shape, sizes, strokes: trails.map(trail => Stroke { trail, style }) }
  expect check_fit(design) never fails :off_the_top

  // The baker may change the loaf's shape and size afterward.
  for later in Shape.all {
    for cut in cuts_of(Design { ..design, shape: later, sizes: later_sizes }) {
      expect cut.path.all(at => Footprint(later, later_sizes).reach(at) < 0.921)
    }
  }
}

test "a stroke that follows the edge all the way around still fits" {
  shape = each(Shape.round, Shape.oval)
  footprint = Footprint(shape, Sizes {})
  near_edge = point(footprint.half_width, footprint.half_height) * 0.99
  rim = List.filled_by(37, i => turned(point(0.0, -1.0), F64(10 * i).to_radians()) * near_edge)
  center = point(0.0, 0.0)
  [trail] = trails_of(footprint, [center] + rim + [center]) else panic("it's one cut")
  expect trail.count(spot => footprint.reach(footprint.point_at(spot)) > 0.915) > 150
  expect check_fit(Design { shape, strokes: [Stroke { trail }] }) succeeds
}

fn stored_with(sizes: Str) -> Sizes? { read_design(`{"sizes":` + sizes + "\}")?.sizes }

test "a stored size may be anywhere in its range, and nowhere else, even if it's the other shape's" {
  (name, least, most) = each(("diameter", 12, 30), ("length", 20, 36), ("width", 10, 20))
  for size in 0..=40 {
    expect (stored_with("\{\"{name}\":{size}\}") is not none) == (least <= size <= most)
  }

  expect stored_with("\{\"{name}\":{least}.5\}") is none
}

test "a design that was stored before there were sizes gets the usual ones" {
  stored =
    `{"shape":"oval","proofing":"ready","strokes":[{"trail":[{"x":0,"y":0},{"x":500,"y":0}]}]}`
  expect read_design(stored) == Design {
    shape: :oval,
    sizes: Sizes { diameter: 20, length: 26, width: 16 },
    strokes: [line((0, 0), (50, 0))],
  }
}
