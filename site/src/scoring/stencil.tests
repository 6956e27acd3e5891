import ./design { Shape }
import ./geometry { distance_to_path, resampled }
import ./limits { check_fit }
import ./patterns { Pattern }
import ./samples { at_every_size, crowds, on_oval, on_round, through }

// How many sheets have all that's within `margin` of a place on the loaf.
fn sheets_showing(stencil: Stencil, at: Point, margin: F64) -> Int {
  (x, y) = if stencil.grid.is_turned { (-at.y, at.x) } else { (at.x, at.y) }
  stencil.grid.sheets().count(sheet => {
    (x - F64(sheet.left + 95)).abs() <= 95.0 - margin
      and (y - F64(sheet.top + 120)).abs() <= 120.0 - margin
  })
}

fn expect_sound_stencil(design: Design) {
  stencil = stencil_of(design)
  for i, step in stencil.steps {
    expect resampled(step.cut.path, 2.0).all(at => sheets_showing(stencil, at, 0.0) > 0)

    label = stencil.labels[i]
    expect sheets_showing(stencil, label.at, 3.0) > 0
    expect distance_to_path(step.cut.path, label.on_cut) < 0.001
    expect distance(label.at, stencil.noon) > 7.0 and label.at.length() > 7.0
  }

  // Every sheet has the center, and two marks or more in common with each of its neighbors.
  expect sheets_showing(stencil, Point.zero(), 4.5) == stencil.grid.count()
  expect sheets_showing(stencil, stencil.noon, 4.5) > 0
  expect stencil.marks.all(mark => sheets_showing(stencil, mark, 4.5) == 2)
  expect match stencil.grid.count() {
    1 => stencil.marks.is_empty()
    2 => stencil.marks.size >= 3
    else => stencil.marks.size >= 15
  }
}

test "at every size, the sheets show all of a cut that touches each edge of the top" {
  set_time_limit(120s)
  rim = [(0, -92), (92, 0), (0, 92), (-92, 0)]
  strokes = List.filled_by(4, i => through([rim[i], rim[(i + 1) % 4]]))
  for design in at_every_size(Design { shape: each(Shape.round, Shape.oval), strokes }) {
    expect_sound_stencil(design)
  }
}

test "a classic has a sound stencil on any loaf" (pattern: Pattern, loaf: Design) {
  design = Design { ..loaf, strokes: pattern.design().strokes }
  expect check_fit(design) succeeds
  expect_sound_stencil(design)
}

test "a full loaf has room on its sheets for every number" {
  set_time_limit(120s)
  for strokes in crowds() {
    design = Design { strokes }
    for diameter in [12, 20, 26, 30] { expect_sound_stencil(on_round(design, diameter)) }
    for (length, width) in [(20, 10), (26, 20)] {
      expect_sound_stencil(on_oval(design, length, width))
    }
  }
}
