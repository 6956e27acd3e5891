// A design that's being tried in the oven, at a proof that needn't be the dough's.
import ../scoring/design { Design, Proof }
import ./oven { Bake }

// The proof on show is read from the bake itself once there is one, so the two can't disagree.
pub type Trial = heating(Design) | baked(Bake)

pub fn Trial.design(self) -> read Design {
  match self {
    :heating(design) => design
    :baked(bake) => bake.design
  }
}

pub fn Trial.proofing(self) -> Proof { @design().proofing }

pub fn Trial.bake(self) -> read Bake? {
  // There's never a bake to show for any proof but the chosen one.
  claim if result is some(bake) { bake.design.proofing == @proofing() }

  if self is :baked(bake) { bake } else { none }
}

pub fn Trial.choose(edit self, proofing: Proof) {
  // The cuts and the loaf are the same, so this is the design that the dough's own row would give.
  claim identical(@design(), Design { ..old @design(), proofing })
  claim @proofing() == proofing
  claim if proofing == old @proofing() { identical(self, old self) } else { @bake() is none }

  if proofing != @proofing() { self = :heating(Design { ..@design(), proofing }) }
}
