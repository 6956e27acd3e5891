// How the size of a loaf changes its bake.
import ../scoring/design { Blade, Design, Style }
import ../scoring/limits { check_fit }
import ../scoring/patterns { Pattern }
import ../scoring/samples { at_every_size, line, on_oval, on_round }
import ./loaf { gashes_at }
import ./oven { Bake, bake }
import ./report

// How wide each cut that's 8 mm deep or more opens.
fn deep_widths(design: Design) -> List<F64> {
  baked = bake(design)
  expect baked.burst is none
  gashes_at(baked, 40.0).filter(gash => gash.depth >= 8.0).map(gash => gash.widest())
}

fn expect_ever_wider(designs: [Design]) {
  widths = designs.map(deep_widths)
  for i in 1..widths.size {
    for cut, width in widths[i] { expect width > widths[i - 1][cut] }
  }
}

fn total_strain(baked: Bake) -> Int? { baked.stages.last()?.strains.sum() }

// These figures are from the oven as it was before loaves had sizes.
test "the usual sizes bake just as they always have" {
  set_time_limit(120s)
  (design, strain) = each(
    (Pattern.harvest.design(), 62_286_266),
    (Pattern.batard.design(), 55_549_017),
    (Design { shape: :round }, 75_467_510),
    (Design { shape: :oval }, 68_946_261),
  )

  expect total_strain(bake(design)) == strain
}

test "one long cut holds on any round, and opens wider on each bigger one" {
  set_time_limit(120s)
  design = Design { strokes: [line((-80, 0), (80, 0))] }
  expect deep_widths(design)[0].round() == 33.0 and report.strain_percent(bake(design), 40.0) == 72
  expect_ever_wider(at_every_size(design))
}

test "a cut along an oval opens wider on each longer one, and on each wider one" {
  set_time_limit(120s)
  style = Style { blade: Blade { depth: each(8, 15) } }
  design = Design { strokes: [line((-90, 0), (90, 0), style: style)] }
  expect_ever_wider(List.filled_by(17, i => on_oval(design, 20 + i, 14)))
  expect_ever_wider(List.filled_by(11, i => on_oval(design, 30, 10 + i)))
}

test "a classic's deep cuts open wider on a bigger loaf" {
  set_time_limit(120s)
  design = Pattern.all[each(0..Pattern.all.size)].design()
  expect_ever_wider(match design.shape {
    :round => [12, 16, 20, 24, 30].map(diameter => on_round(design, diameter))
    :oval => [(20, 10), (20, 16), (26, 16), (36, 16), (36, 20)].map(
      ((length, width)) => on_oval(design, length, width)
    )
  })
}

test "no classic bursts on its own shape at Just right, whatever the size" {
  set_time_limit(300s)
  for design in at_every_size(Pattern.all[each(0..Pattern.all.size)].design()) {
    expect check_fit(design) succeeds
    expect bake(design).burst is none
  }
}
