// Whether a spring is open, how much it gives, and how the seams through it share its gap.
//
// A seam is a cut or a tear. The cuts are counted first, and then the tears as they start. An open
// spring is still held by the dough beneath, which gives as much as `slack` mm of crust would.
import math { sum_of }
import ../scoring/geometry { Point }
import ./mesh { spacing }

// One cut's way through a spring.
pub data Slit { seam: Int, slack: F64, heading: Point }

// A spring has several slits where cuts cross, and is as slack as the deepest leaves it. That slack
// is stored for speed, since every step of a tear reads it. Finding it each time made the slowest
// bakes about 8% slower.
pub type Link = whole | cut(slack: F64, slits: List<Slit>) | torn(slack: F64, seam: Int)

pub fn Link.with_slits(take slits: List<Slit>) -> Link {
  var slack = 0.0
  for slit in slits { slack = max(slack, slit.slack) }
  :cut(slack, slits)
}

// A seam is shallower toward its ends, where the blade went in and came out.
pub fn slack_for(depth: F64, distance_from_end: F64) -> F64 {
  0.22 * (0.55 * distance_from_end + 0.8).clamp(0.0, depth).powi(3)
}

pub fn Link.slits(self) -> [Slit] {
  if self is :cut(_, slits) { slits } else { [] }
}

fn Link.slack(self) -> F64 {
  match self {
    :whole => 0.0
    :cut(slack, _) | :torn(slack, _) => slack
  }
}

pub fn Link.stiffness(self) -> F64 { spacing / (spacing + @slack()) }

// How much of a spring's gap counts toward a seam's width. Where like cuts cross, each is as wide
// as the hole that they make, but a scratch is no wider for running through a deep cut.
pub fn Link.part_of_gap(self, seam: Int) -> F64 {
  if self is :torn(_, tear) and tear == seam { return 1.0 }
  var own = 0.0
  for slit in @slits() {
    if slit.seam == seam { own = max(own, slit.slack) }
  }

  if own == 0.0 { 0.0 } else { own / @slack() }
}

// The seams' parts of a spring's area add up to the whole, so none of it is counted twice.
pub fn Link.part_of_area(self, seam: Int) -> F64 {
  if self is :torn(_, tear) and tear == seam { return 1.0 }
  own = sum_of(@slits(), slit => if slit.seam == seam { slit.slack } else { 0.0 })
  if own == 0.0 { 0.0 } else { own / sum_of(@slits(), slit => slit.slack) }
}
