// Bakes that no careful baker would try.
import math
import random
import ../painting/frame { Frame, board_height, board_scale, board_width }
import ../painting/painter
import ../scoring/design { Blade, Design, Motif, Shape, Stroke, Style }
import ../scoring/footprint { Footprint, footprint_of }
import ../scoring/geometry { Point, distance_to_path, point, turned }
import ../scoring/samples { line, on_oval, on_round, usual_round }
import ../scoring/tracing { trails_of }
import ./crust { Crust }
import ./loaf { Loaf }
import ./oven { Bake }
import ./report

// Scoring could otherwise open the crust anywhere, and no claim on tearing would notice.
fn expect_open_only_where_cut(bake: Bake) {
  for spring, link in Crust.scored(footprint_of(bake.design), bake.cuts).links {
    for slit in link.slits() {
      expect distance_to_path(bake.cuts[slit.seam].path, bake.mesh.middle(spring)) < 1.26
    }
  }
}

fn expect_first_tear_at_burst(bake: Bake) {
  burst = bake.burst else return
  tear = bake.stages[1].openings[bake.cuts.size]
  expect distance_to_path(tear.sections.map(section => section.at), burst.at) < 5.0
}

// The tension falls by half for 8,000 mm² of openings on a loaf of the usual size, and for more on
// a bigger one. So it tells how much has really opened.
fn expect_each_gash_measured_once(bake: Bake) {
  baked = Loaf.at(bake, 40.0)
  (across, down) = bake.design.sizes.of_loaf(bake.design.shape)
  bulk = match bake.design.shape {
    :round => (F64(across) / 20.0).powi(2)
    :oval => (F64(across) / 26.0).pow(1.5) * F64(down) / 16.0
  }

  opened = 8000.0 * bulk * (0.88 * bake.design.proofing.rise - baked.tension)
  measured = math.sum_of(baked.gashes, gash => gash.area)
  expect 0.8 * opened - 1.0 <= measured <= 1.25 * opened + 1.0
}

fn expect_sound_bake(design: Design) {
  bake = oven.bake(design)
  expect_each_gash_measured_once(bake)
  expect_open_only_where_cut(bake)
  expect_first_tear_at_burst(bake)
  for half_minutes in 0..=40 {
    expect report.strain_percent(bake, F64(half_minutes) / 2.0) <= 100
  }

  baked = Loaf.at(bake, 40.0)
  expect baked.gashes.count(gash => not gash.is_torn) == bake.cuts.size
  expect baked.gashes.any(gash => gash.is_torn) == (bake.burst is not none)
  for gash in baked.gashes {
    for rib in gash.ribs {
      expect 0.0 <= rib.width < 65.0 and footprint_of(design).reach(rib.at) < 1.35
    }
  }

  scale = board_scale(footprint_of(design))
  expect baked.extent().x < scale * board_width / 2.0
  expect baked.extent().y < scale * board_height / 2.0
  expect painter.paint_loaf(baked, Frame { columns: 108, rows: 90 }).size == 108 * 90 * 4
}

fn traced(footprint: Footprint, track: [Point], style: Style) -> List<Stroke> {
  trails_of(footprint, track).map(trail => Stroke { trail, style })
}

test "scribbles bake soundly" {
  set_time_limit(300s)
  var dice = random.new(u64(each(0..12)))
  var design = Design { shape: Shape.all[dice.below(2)], proofing: :young }
  for _ in 0..=dice.below(3) {
    track =
      List.filled_by(2 + dice.below(3), _ => point(dice.float() - 0.5, dice.float() - 0.5) * 220.0)
    blade = Blade { depth: 1 + dice.below(15), angle: 20 + dice.below(71) }
    design.strokes += traced(footprint_of(design), track, Style {
      blade,
      motif: Motif.all[dice.below(3)],
      copies: 1 + dice.below(2),
    })
  }

  expect_sound_bake(design)
}

test "a hand that goes round and round, or back and forth, bakes soundly" {
  set_time_limit(300s)
  var dice = random.new(u64(each(0..6)))
  corners =
    List.filled_by(2 + dice.below(3), _ => point(dice.float() - 0.5, dice.float() - 0.5) * 120.0)
  track = List.filled_by(2 * corners.size + 1, i => corners[i % corners.size])
  expect_sound_bake(Design { proofing: :tired, strokes: traced(usual_round, track, Style {}) })
}

test "a deep ring, which frees an island of crust, bakes soundly" {
  set_time_limit(300s)
  radius = each(4.0, 50.0, 120.0)
  ring = List.filled_by(
    41,
    i => point((math.tau * F64(i) / 40.0).cos(), (math.tau * F64(i) / 40.0).sin()) * radius,
  )
  expect_sound_bake(Design {
    strokes: traced(usual_round, ring, Style { blade: Blade { depth: 15 } }),
  })
}

test "the liveliest dough stays on the board, with one deep cut near its edge" {
  set_time_limit(300s)
  deepest = Style { blade: Blade { depth: 15 } }
  stroke =
    each(line((70, -58), (70, 58), style: deepest), line((-58, 70), (58, 70), style: deepest))
  expect_sound_bake(Design {
    shape: each(Shape.round, Shape.oval),
    proofing: :young,
    strokes: [stroke],
  })
}

// Loose scraps of crust are the slowest to come to rest.
test "a loaf with 240 of the deepest cuts bakes soundly" {
  set_time_limit(300s)
  style = Style { blade: Blade { depth: 15 }, copies: 8 }
  strokes = List.filled_by(30, i => line((-65, 2 * i), (65, 2 * i + 5), style: style))
  expect_sound_bake(Design { shape: each(Shape.round, Shape.oval), proofing: :young, strokes })
}

// With no time limit of its own, this fails if it takes too many steps.
test "twenty meters of scribble don't keep the baker waiting" {
  track = List.filled_by(2000, i => {
    turns = F64(i) / 20.0
    turned(point(32.0, 0.0), math.tau * turns) + turned(point(0.5 * turns, 0.0), turns)
  })

  strokes = traced(usual_round, track, Style { blade: Blade { depth: 1 }, copies: 2 })
  expect oven.bake(Design { proofing: :young, strokes }).burst is not none
}

test "a saved stroke that goes nowhere bakes soundly" {
  motif = each(Motif.line, Motif.leaf, Motif.wheat)
  expect_sound_bake(Design {
    proofing: :tired,
    strokes: [line((5, 5), (5, 5), style: Style { motif })],
  })
}

test "the smallest, the largest and the slimmest loaves bake soundly, uncut or with 240 deep cuts" {
  set_time_limit(300s)
  style = Style { blade: Blade { depth: 15 }, copies: 8 }
  strokes = List.filled_by(each(0, 30), i => line((-65, 2 * i), (65, 2 * i + 5), style: style))
  design = Design { strokes }
  expect_sound_bake(each(on_round(design, 12), on_round(design, 30), on_oval(design, 36, 10)))
}
