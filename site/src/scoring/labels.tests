import ./cuts { cuts_of }
import ./design { Design, Shape, Style }
import ./footprint { footprint_of }
import ./geometry { distance_to_path }
import ./samples { line }

fn labels_on(design: Design, radius: F64) -> List<Label> {
  footprint = footprint_of(design)
  labels_of(cuts_of(design), radius, at => footprint.reach(at) <= 1.0)
}

test "a number moves along its cut to keep clear of an earlier one" {
  strokes = [line((0, 0), (80, 0)), line((0, 0), (0, 80)), line((-40, 0), (-80, 0))]
  spots = labels_on(Design { strokes }, 4.0).map(label => label.at)
  expect spots == [point(0.0, 0.0), point(0.0, 12.0), point(-40.0, 0.0)]
}

test "a number with no room on its cut stands just beside it" {
  stub = line((0, 0), (5, 0))
  [first, second] = labels_on(Design { strokes: [stub, stub] }, 4.0) else panic("two labels")
  expect first.at == first.on_cut and second.on_cut == point(3.75, 0.0)
  expect distance(second.at, second.on_cut).is_near(6.0, 0.001)
}

test "a full loaf has room for every number, and each leads to its own cut" {
  set_time_limit(120s)
  shape = each(Shape.round, Shape.oval)
  strokes = each(
    List.filled(240, line((87, 0), (92, 0))),
    List.filled_by(30, i => line((3 * i, 0), (3 * i, 5), style: Style { copies: 8 })),
  )

  cuts = cuts_of(Design { shape, strokes })
  for i, label in labels_on(Design { shape, strokes }, 2.9) {
    expect footprint_of(Design { shape }).reach(label.at) <= 1.0
      and distance_to_path(cuts[i].path, label.on_cut) < 0.001
  }
}
