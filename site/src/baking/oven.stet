// Bakes a design, and keeps a record that can be played back.
import ../scoring/cuts { Cut, cuts_of }
import ../scoring/design { Design }
import ../scoring/geometry { Point }
import ./crust { Crust, strain_limit }
import ./mesh { Mesh }
import ./opening { Opening }

pub const bake_minutes = 40.0

// The loaf stops rising when its crust sets.
pub const rising_minutes = 18.0

pub const steps_a_minute = 2.0

// The crust from one tear to the next. In that time it only stretches in proportion to the rise, so
// `tension` and `strains` are those for a rise of 1. The openings are the cuts and then the tears.
pub data Stage {
  from_minute: F64,
  tension: F64,
  strains: List<Int>,
  shifts: List<Point>,
  openings: List<Opening>,
}

// Where and when the crust first gave way.
pub data Burst { minute: F64, at: Point }

pub data Bake { design: Design, cuts: List<Cut>, mesh: Mesh, stages: List<Stage>, burst: Burst? }

export fn bake(design: Design) -> Bake {
  claim identical(result.design, design) and identical(result.cuts, cuts_of(design))
  claim never uses Crust.tear except [Crust.tear_worst]

  cuts = cuts_of(design)
  var crust = Crust.scored(design.shape, cuts)
  var stages: List<Stage> = [stage_of(crust, cuts, 0.0)]
  var burst: Burst? = none
  for step in 1..=(rising_minutes * steps_a_minute).to_int_clamped() {
    minute = F64(step) / steps_a_minute
    origin = relieve(edit crust, rise_at(design, minute)) else continue
    if burst is none { burst = Burst { minute, at: origin } }
    stages.push(stage_of(crust, cuts, minute))
  }

  Bake { design, cuts, mesh: crust.mesh, stages, burst }
}

// The rise is quick at first, and slows as the crust sets.
pub fn rise_at(design: Design, minute: F64) -> F64 {
  time_left = 1.0 - min(minute / rising_minutes, 1.0)
  design.proofing.rise * (1.0 - time_left.pow(1.5))
}

// Lets the crust tear until it can bear this rise. Returns where it began to, if it did.
fn relieve(edit crust: Crust, rise: F64) -> Point? {
  proved require crust.is_at_rest

  // A crust that can bear the rise comes to no harm, and none is left holding more than it can.
  claim if (old crust.strains(rise)).all(strain => strain <= strain_limit) {
    result is none and identical(crust, old crust)
  }

  claim crust.is_at_rest and every strain in crust.strains(rise) { strain <= strain_limit }

  first = try crust.tear_worst(rise)
  loop {
    // A running tear doesn't wait for the far side of the loaf to settle, but a doubtful one does.
    crust.slide(16)
    if crust.tear_worst(rise) is not none { continue }
    crust.settle()
    if crust.tear_worst(rise) is none { return crust.mesh.middle(first) }
  }
}

fn stage_of(crust: Crust, cuts: [Cut], minute: F64) -> Stage {
  var openings = List<Opening>()
  for seam, cut in cuts {
    openings.push(Opening.of(crust, seam, cut.path, crust.cut_springs[seam]))
  }

  for tear in crust.tears {
    openings.push(Opening.of(crust, openings.size, tear.path(), tear.springs))
  }

  Stage {
    from_minute: minute,
    tension: crust.tension(1.0),
    strains: crust.strains(1.0),
    shifts: crust.shifts,
    openings,
  }
}
