// Bakes a design, and keeps a record that can be played back.
import ../scoring/cuts { Cut, cuts_of }
import ../scoring/design { Design }
import ../scoring/footprint { footprint_of }
import ../scoring/geometry { Point }
import ./crust { Crust, strain_limit }
import ./mesh { Mesh }
import ./opening { Opening }

pub const bake_minutes = 40.0

// The loaf stops rising when its crust sets.
pub const rising_minutes = 18.0

pub const steps_a_minute = 2.0

const rising_steps = (rising_minutes * steps_a_minute).to_int_clamped()

// The crust from one tear to the next. In that time it only stretches in proportion to the rise, so
// `tension` and `strains` are those for a rise of 1. The openings are the cuts and then the tears.
pub data Stage {
  from_minute: F64,
  tension: F64,
  strains: List<Int>,
  shifts: List<Point>,
  openings: List<Opening>,
}

// Where and when the crust first gave way.
pub data Burst { minute: F64, at: Point }

pub data Bake { design: Design, cuts: List<Cut>, mesh: Mesh, stages: List<Stage>, burst: Burst? }

// Whether the crust bears the rise at each half minute, up to this many.
spec fn holds_for(crust: Crust, design: Design, half_minutes: Int) -> Bool {
  every step in 1..=min(half_minutes, 36) { crust.bears(rise_at(design, F64(step) / 2.0)) }
}

// Whether the burst is at the first half minute that the crust can't bear, and at its worst spot.
spec fn is_first_break(crust: Crust, design: Design, burst: Burst) -> Bool {
  is_on_time = any step in 1..=36 {
    burst.minute == F64(step) / 2.0 and holds_for(crust, design, step - 1)
  }

  is_on_time and any spring in 0..crust.links.size {
    crust.is_first_to_go(rise_at(design, burst.minute), spring)
      and identical(burst.at, crust.mesh.middle(spring))
  }
}

// Whether the first stage has only the cuts, and any others have a tear too, from the burst on.
pub spec fn tears_follow_burst(stages: [Stage], cut_count: Int, burst: Burst?) -> Bool {
  stages.size > 0 and stages[0].openings.size == cut_count and match burst {
    none => stages.size == 1
    some(first) => stages.size > 1
      and stages[1].from_minute == first.minute
      and every i in 1..stages.size {
        stages[i].from_minute >= first.minute and stages[i].openings.size > cut_count
      }
  }
}

export fn bake(design: Design) -> Bake {
  claim identical(result.design, design) and identical(result.cuts, cuts_of(design))
  claim never uses Crust.tear except [Crust.tear_worst]
  claim never uses Crust.score except [Crust.scored]

  // Even after it has burst, the crust is only ever torn by a rise that this dough really has.
  claim never uses Crust.tear_worst except [relieve]
  claim before relieve(_, rise) {
    any step in 1..=36 { identical(rise, rise_at(design, F64(step) / 2.0)) }
  }

  // The burst that's reported is the first that happens, and if there's none, nothing has torn.
  spec untorn = Crust.scored(footprint_of(design), cuts_of(design))
  claim match result.burst {
    none => holds_for(untorn, design, 36)
    some(burst) => is_first_break(untorn, design, burst)
  }

  claim tears_follow_burst(result.stages, result.cuts.size, result.burst)

  cuts = cuts_of(design)
  var crust = Crust.scored(footprint_of(design), cuts)
  var stages: List<Stage> = [stage_of(crust, cuts, 0.0)]
  var burst: Burst? = none
  spec scored = crust
  for step in 1..rising_steps + 1 {
    invariant tears_follow_burst(stages, cuts.size, burst)
    invariant if burst is none {
      identical(crust, scored) and holds_for(scored, design, step - 1)
    }

    invariant if burst is some(it) {
      is_first_break(scored, design, it) and it.minute <= F64(step) / 2.0
    }

    minute = F64(step) / steps_a_minute

    // These two steps are only for the proof, which takes several times as long without them. They
    // show that a burst, old or new, is no later than the next half minute.
    prove minute == F64(step) / 2.0 and minute <= F64(step + 1) / 2.0
    prove if burst is some(it) { it.minute <= F64(step + 1) / 2.0 }

    first = relieve(edit crust, rise_at(design, minute)) else continue
    if burst is none { burst = Burst { minute, at: crust.mesh.middle(first) } }
    stages.push(stage_of(crust, cuts, minute))
  }

  Bake { design, cuts, mesh: crust.mesh, stages, burst }
}

// The rise is quick at first, and slows as the crust sets.
pub fn rise_at(design: Design, minute: F64) -> F64 {
  time_left = 1.0 - min(minute / rising_minutes, 1.0)
  design.proofing.rise * (1.0 - time_left.pow(1.5))
}

// Lets the crust tear until it can bear this rise. Returns the spring that broke first, if any.
fn relieve(edit crust: Crust, rise: F64) -> Int? {
  proved require crust.is_at_rest
  claim terminates
  claim before Crust.tear_worst(_, pull) { identical(pull, rise) }

  // A crust that can bear the rise comes to no harm, and none is left holding more than it can.
  claim (result is none) == (old crust).bears(rise)
  claim if result is none { identical(crust, old crust) }
  claim crust.is_at_rest and crust.bears(rise) and identical(crust.mesh, old crust.mesh)
  claim if result is some(first) {
    (old crust).is_first_to_go(rise, first)
      and crust.links.get(first) is some(:cut(_, _) | :torn(_, _))
      and not crust.tears.is_empty()
  }

  first = try crust.tear_worst(rise)
  loop {
    decreases crust.whole_count()

    // A running tear doesn't wait for the far side of the loaf to settle, but a doubtful one does.
    crust.slide(16)
    if crust.tear_worst(rise) is not none { continue }
    crust.settle()
    if crust.tear_worst(rise) is none { return first }
  }
}

fn stage_of(crust: Crust, cuts: [Cut], minute: F64) -> Stage {
  claim identical(result.from_minute, minute)
    and result.openings.size == cuts.size + crust.tears.size

  var openings = List<Opening>()
  for seam, cut in cuts { openings.push(Opening.of_cut(crust, seam, cut.path)) }

  for tear in crust.tears { openings.push(Opening.of_tear(crust, openings.size, tear)) }

  Stage {
    from_minute: minute,
    tension: crust.tension(1.0),
    strains: crust.strains(1.0),
    shifts: crust.shifts,
    openings,
  }
}
