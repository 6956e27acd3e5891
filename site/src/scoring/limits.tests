import ./footprint { Footprint }
import ./design { Shape, Stroke, Style }
import ./geometry { point, turned }
import ./samples { line }
import ./tracing { trails_of }

fn reaching(x: Int, y: Int) -> Design {
  Design { strokes: [Stroke { trail: [Spot { x: 0, y: 0 }, Spot { x, y }] }] }
}

fn reloaded(design: Design) -> Design? { read_design(json.encode(design)) }

test "a stored design may have 240 cuts, counting its repeats, and no more" {
  var design = Design {
    strokes: List.filled(30, line((0, 9), (0, 50), style: Style { copies: 8 })),
  }

  expect reloaded(design) == design
  design.add([line((0, 0), (50, 0))])
  expect reloaded(design) is none
}

test "a stored stroke may reach the edge of the top, and no further" {
  for design in [reaching(0, -921), reaching(651, 651)] { expect reloaded(design) == design }
  for design in [reaching(0, -922), reaching(652, 651)] { expect reloaded(design) is none }
}

test "a drawn stroke always fits, and none of its repeats leaves the top" (
  shape: Shape,
  style: Style,
  track: List<(i8, i8)>,
) {
  trails = trails_of(Footprint(shape), track.map(((x, y)) => point(F64(x), F64(y)) * 1.5))
  design = Design { shape, strokes: trails.map(trail => Stroke { trail, style }) }
  expect check_fit(design) never fails :off_the_top

  // The baker may change the loaf's shape afterward.
  for later in Shape.all {
    for cut in cuts_of(Design { ..design, shape: later }) {
      expect cut.path.all(at => Footprint(later).reach(at) < 0.921)
    }
  }
}

test "a stroke that follows the edge all the way around still fits" {
  shape = each(Shape.round, Shape.oval)
  footprint = Footprint(shape)
  near_edge = point(footprint.half_width, footprint.half_height) * 0.99
  rim = List.filled_by(37, i => turned(point(0.0, -1.0), F64(10 * i).to_radians()) * near_edge)
  center = point(0.0, 0.0)
  [trail] = trails_of(footprint, [center] + rim + [center]) else panic("it's one cut")
  expect trail.count(spot => footprint.reach(footprint.point_at(spot)) > 0.915) > 150
  expect check_fit(Design { shape, strokes: [Stroke { trail }] }) succeeds
}
