import ../scoring/cuts { cuts_of }
import ../scoring/design { Blade, Depth, Design, Style }
import ../scoring/geometry { Point, point }
import ../scoring/samples { across, line, through }
import ./mesh { Mesh }
import ./opening { Opening, Section }
import ./oven { Stage }

// An opening that's the same width from end to end.
fn slot(length: F64, gap: F64) -> Opening {
  Opening {
    sections: [0.0, length].map(x => Section { at: point(x, 0.0), shift: Point.zero(), gap }),
    area: length * gap,
  }
}

// A bake with round numbers, in which a tear appears at minute 9.
fn invented_bake() -> Bake {
  design = Design {
    strokes: [line((0, 10), (0, 50), style: Style { copies: 2 }), across(0, angle: 60)],
  }

  whole = Stage {
    from_minute: 0.0,
    tension: 0.5,
    strains: [],
    shifts: [],
    openings: [slot(50.0, 8.0), slot(50.0, 4.0), slot(100.0, 20.0)],
  }

  torn = Stage {
    ..whole,
    from_minute: 9.0,
    strains: [300, 8750],
    openings: whole.openings + [slot(40.0, 35.0)],
  }

  burst = Burst { minute: 9.0, at: point(40.0, 0.0) }
  Bake {
    design,
    cuts: cuts_of(design),
    mesh: Mesh { nodes: [], springs: [] },
    stages: [whole, torn],
    burst,
  }
}

test "each stroke gets its widest cut and its share of the area, and so do the tears" {
  rows = blooms(invented_bake(), 40.0)
    .map(it => "{it.name}, {it.kind}: {it.width} {it.ear.to_fixed(1)} {it.share.round()}%")
  expect rows == [
    "Cuts 1–2, Line × 2: 4 0.0 15%",
    "Cut 3, Line: 10 2.7 50%",
    "Burst, Torn crust: 17.5 0.0 35%",
  ]
  expect strain_percent(invented_bake(), 40.0) == 87
}

test "a line that's dragged there and back has no more of the rise than its twin" {
  there_and_back = through([(-60, -30), (60, -30), (-60, -30)])
  bake = oven.bake(Design { proofing: :tired, strokes: [there_and_back, across(30)] })
  expect blooms(bake, 40.0).all(bloom => 45.0 < bloom.share < 55.0)
}

test "nothing has a share before the loaf has risen" {
  expect blooms(invented_bake(), 0.0).map(it => it.share) == [0.0, 0.0]
}

test "a burst isn't told before it happens" {
  expect verdict(invented_bake(), 8.5).title == "Rising"
  expect verdict(invented_bake(), 9.0).detail
    .starts_with("It gave way at minute 9, starting from 3:00 (4.0 cm out).")
}

fn one_cut(length: Int, depth: Depth) -> Bake {
  stroke = line((-length / 2, 0), (length / 2, 0), style: Style { blade: Blade { depth } })
  oven.bake(Design { proofing: :tired, strokes: [stroke] })
}

test "the advice after a burst would cure it, where depth alone wouldn't" {
  set_time_limit(120s)
  (short, deeper, long_and_deep) = (one_cut(40, 6), one_cut(40, 15), one_cut(160, 15))
  expect deeper.burst is not none and long_and_deep.burst is none
  expect verdict(short, 40.0).detail
    .ends_with("Cuts that are both long and deep would take the strain off it.")
}

test "a loaf that holds is judged by how near it came to bursting" {
  var bake = Bake { ..invented_bake(), burst: none }
  expect [18.0, 40.0].map(minute => verdict(bake, minute).title) == ["Browning", "A clean bake"]
  bake.stages[1].strains = [9000]
  expect verdict(bake, 40.0).title == "It held, but only just"
}
