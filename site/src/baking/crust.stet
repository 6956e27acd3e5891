// The crust of one loaf: how strained its springs are, and which of them tears next.
import ../scoring/cuts { Cut }
import ../scoring/footprint { Footprint }
import ../scoring/geometry { Point }
import ./balance
import ./link { Link, slack_for }
import ./mesh { Crossing, Mesh, spacing }
import ./nicks { nicks_of }
import ./retraces { add_nicks }
import ./tear { Tear }

// Strain is counted in whole numbers, on a scale where the crust can bear this much.
pub const strain_limit = 10_000

// A strain that's read before the crust is at rest can be too high, by 2.5% at most in 650 random
// designs. So such a reading is only trusted if it's past this.
const sure_strain = 10_400

// The most that a whole spring can stretch, as a share of its length.
const breaking_stretch = 0.72

// How far a usual rise would stretch a crust that had no cuts, and couldn't tear.
const usual_stretch = 0.88

// Openings of this many square millimeters, for each unit of tension, take half of the rise of a
// loaf that's the usual size.
const usual_halving_area = 8000.0

// A tear gives as much as a cut of this many millimeters.
const tear_depth = 8.0

pub type Crust {
  pub readonly mesh: Mesh,
  halving_area: F64,
  pub readonly links: List<Link>,
  pub readonly shifts: List<Point>,
  pub readonly cut_crossings: List<List<Crossing>> = [],  // Each cut's, from its start to its end.
  pub readonly tears: List<Tear> = [],
  pub readonly is_at_rest: Bool = false,
}
  // Only the blade and a tear can open a spring, and nothing mends one.
  claim every method except [score, tear, tear_worst] {
    identical(@links, old @links) and identical(@tears, old @tears)
  }
  claim every method { identical(@mesh, old @mesh) }

// Breaks the most strained spring if it's surely past the limit, and says which that was.
pub fn Crust.tear_worst(edit self, rise: F64) -> Int? {
  spec before = old @strains(rise)
  spec needed = if old @is_at_rest { strain_limit } else { strain_limit * 104 / 100 }
  claim (result is none) == every strain in before { strain <= needed }
  claim if result is none { identical(self, old self) } else { not @is_at_rest }
  claim if result is some(torn) {
    before[torn] > needed and every strain in before { strain <= before[torn] }
  }

  // Of the whole springs, that one opens, and no other.
  claim @links.size == old @links.size
  claim every i, link in old @links { (@links[i] is :whole) == (link is :whole and result != i) }
  claim if result is some(torn) { (old @links)[torn] is :whole and not @tears.is_empty() }
  claim if result is not none { @whole_count() < (old self).whole_count() }

  strains = @strains(rise)
  worst = try strains.max()
  if worst <= (if @is_at_rest { strain_limit } else { sure_strain }) { return none }
  spring = strains.find(worst) else panic("the worst strain is one of them")
  @tear(spring)
  spring
}

fn Crust.tear(edit self, spring: Int) {
  @is_at_rest = false
  at = @mesh.middle(spring)
  index = @tears.find_where(tear => tear.reaches(at)) else @tears.size
  if index == @tears.size { @tears.push(Tear.across(at, @mesh.springs[spring].heading)) }
  @tears[index].add(spring, at)
  seam = @cut_crossings.size + index
  @links[spring] = :torn(0.0, seam)

  // A tear deepens behind its tips as they run on.
  for torn in @tears[index].springs {
    // They're all torn already. This is for the proof that `tear_worst` opens no other spring,
    // which would otherwise have to know that of every tear.
    if @links[torn] is :whole { continue }
    from_tip = @tears[index].distance_from_tip(@mesh.middle(torn))
    @links[torn] = :torn(slack_for(tear_depth, from_tip + 2.0 * spacing), seam)
  }
}

pub spec fn Crust.whole_count(self) -> Int { @links.count(link => link is :whole) }

pub spec fn Crust.bears(self, rise: F64) -> Bool {
  every strain in @strains(rise) { strain <= strain_limit }
}

// Whether this spring is past the limit, and no other is more strained.
pub spec fn Crust.is_first_to_go(self, rise: F64, spring: Int) -> Bool {
  strains = @strains(rise)
  0 <= spring < strains.size
    and strains[spring] > strain_limit
    and every strain in strains { strain <= strains[spring] }
}

pub fn Crust.scored(footprint: Footprint, cuts: [Cut]) -> Crust {
  claim result.is_at_rest and result.tears.is_empty()

  mesh = Mesh.over(footprint)
  links = List.filled(mesh.springs.size, Link.whole)
  shifts = List.filled(mesh.nodes.size, Point.zero())
  var crust = Crust { mesh, halving_area: usual_halving_area * bulk(footprint), links, shifts }
  for cut in cuts { crust.score(cut) }
  crust.settle()
  crust
}

// How many times as much rise a loaf has as the usual one of its shape. That follows its area, but
// an oval's length counts for more, or a cut along it would only grow longer and never wider.
fn bulk(footprint: Footprint) -> F64 {
  usual = Footprint.usual(footprint.shape)
  longer = footprint.half_width / usual.half_width
  area = longer * footprint.half_height / usual.half_height
  if footprint.shape == :oval { area * longer.sqrt() } else { area }
}

fn Crust.score(edit self, cut: Cut) {
  nicks = nicks_of(@mesh, cut, @cut_crossings.size)
  add_nicks(edit @links, nicks)
  @cut_crossings.push(nicks.map(nick => nick.crossing))
}

// Moves the crust some of the way toward rest.
pub fn Crust.slide(edit self, max_steps: Int) {
  @is_at_rest = balance.settle(@mesh, @links.map(link => link.stiffness()), edit @shifts, max_steps)
}

pub fn Crust.settle(edit self) {
  claim @is_at_rest

  @slide(500)
  if not @is_at_rest {
    panic("the dough's grip brings any crust to rest in fewer steps")
  }
}

// How far a spring is stretched for each unit of tension, as a share of its length.
fn Crust.stretch(self, index: Int) -> F64 {
  spring = @mesh.springs[index]
  spring.load + spring.heading.dot(@shifts[spring.to] - @shifts[spring.from]) / spacing
}

// How many millimeters the crust has parted along a spring, for each unit of tension.
pub fn Crust.gap(self, spring: Int) -> F64 {
  max(@stretch(spring), 0.0) * spacing * (1.0 - @links[spring].stiffness())
}

// A spring's part of the area of its seam, in square millimeters for each unit of tension.
pub fn Crust.area(self, spring: Int) -> F64 { @gap(spring) * spacing / 3.0.sqrt() }

// The dough has only so much rise. Whatever the openings take is no longer there to stretch the
// crust, so each seam eases every other one, however far away.
pub fn Crust.tension(self, rise: F64) -> F64 {
  var opened = 0.0
  for spring, link in @links {
    if link is not :whole { opened += @area(spring) }
  }

  rise * usual_stretch / (1.0 + opened / @halving_area)
}

// The strain on each spring. One that's open already has none.
pub fn Crust.strains(self, rise: F64) -> List<Int> {
  scale = @tension(rise) / breaking_stretch * F64(strain_limit)
  List.filled_by(@links.size, spring => {
    if @links[spring] is :whole {
      (@stretch(spring) * scale).to_int_clamped(0, 100 * strain_limit)
    } else {
      0
    }
  })
}
