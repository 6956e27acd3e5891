import ../scoring/design { Proof, Stroke }
import ../scoring/geometry { distance, distance_to_path, point }
import ../scoring/samples { across, line, usual_round }
import ../scoring/tracing { trails_of }
import ./crust { strain_limit }

fn burst_of(baked: Bake) -> Burst { baked.burst else panic("it didn't burst") }

// The claims ask about the rise only at half minutes, and only until the crust sets.
test "the rise starts at nothing, never falls, and is over at minute 18" {
  (proofing, most) = each((Proof.young, 1.25), (Proof.ready, 1.0), (Proof.tired, 0.7))
  rises = List.filled_by(401, tenths => rise_at(Design { proofing }, F64(tenths) / 10.0))
  expect rises[0] == 0.0 and rises[135].is_near(0.875 * most, 1e-9)
  expect every i in 0..180 { rises[i] < rises[i + 1] }
  expect rises[180..].all(rise => rise == most)
}

test "a well scored loaf doesn't burst" {
  baked = bake(Design { strokes: [across(-20), across(20)] })
  expect baked.burst is none
  expect baked.stages.map(stage => stage.openings.size) == [2]
}

test "going back over a line without lifting the blade doesn't make the loaf burst" {
  set_time_limit(120s)
  expect bake(Design { strokes: [across(0)] }).burst is none
  track = [point(-60.0, 0.0), point(60.0, 0.0), point(-60.0, each(0.0, 2.0))]
  [trail] = trails_of(usual_round, track) else panic("it's one cut")
  expect bake(Design { strokes: [Stroke { trail }] }).burst is none
}

test "a burst starts at the worst spot, as soon as that passes the limit" {
  set_time_limit(120s)
  design = each(Design {}, Design { shape: :oval, strokes: [across(30, depth: 3)] })
  baked = bake(design)
  burst = burst_of(baked)

  untorn = Crust.scored(footprint_of(design), cuts_of(design))
  expect untorn.strains(rise_at(design, burst.minute - 0.5)).all(strain => strain <= strain_limit)
  strains = untorn.strains(rise_at(design, burst.minute))
  var worst = 0
  for spring, strain in strains {
    if strain > strains[worst] { worst = spring }
  }

  expect strains[worst] > strain_limit and burst.at == untorn.mesh.middle(worst)

  // The tear that's shown runs through that spot.
  tear = baked.stages[baked.stages.size - 1].openings[baked.cuts.size]
  expect distance_to_path(tear.sections.map(section => section.at), burst.at) < 3.0
}

// Tears as `relieve` does, but before each step also lets a copy of the crust come to rest.
fn tear_under_watch(edit crust: Crust, rise: F64) -> Int {
  var torn = 0
  loop {
    var rested = copy crust
    rested.settle()
    (as_read, at_rest) = (crust.strains(rise), rested.strains(rise))
    spring = crust.tear_worst(rise) else {
      if crust.is_at_rest { return torn }
      crust = rested
      continue
    }

    expect at_rest[spring] > strain_limit

    // The reading is off by less than the 4% that's allowed for, and so is the choice of spring.
    expect 100 * as_read[spring] < 103 * at_rest[spring]
    expect at_rest.all(strain => 100 * strain < 103 * at_rest[spring])
    torn += 1
    crust.slide(16)
  }
}

// The uncut loaf once tore a spring whose strain at rest was 9,989.
test "each spring that a running tear breaks is past the limit at rest too" {
  set_time_limit(300s)
  design = each(
    Design {},
    Design { strokes: [line((-30, 0), (30, 0))] },
    Design { shape: :oval, proofing: :young, strokes: [across(30, depth: 6)] },
  )

  var crust = Crust.scored(footprint_of(design), cuts_of(design))
  var torn = 0
  for half_minutes in 1..=36 {
    torn += tear_under_watch(edit crust, rise_at(design, F64(half_minutes) / 2.0))
  }

  // Those were the very steps that the oven takes.
  expect torn > 50 and bake(design).stages.last()?.strains == crust.strains(1.0)
}

test "a cut that's too short rips on from its end" {
  set_time_limit(120s)
  at = burst_of(bake(Design { strokes: [line((-30, 0), (30, 0))] })).at
  expect distance(at.abs(), point(30.0, 0.0)) < 8.0
}

test "dough with less rise left bursts later, or never" {
  set_time_limit(120s)
  expect burst_of(bake(Design { proofing: :young })).minute < burst_of(bake(Design {})).minute
  expect bake(Design { proofing: :tired }).burst is none
}
