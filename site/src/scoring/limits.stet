// Which designs fit on a loaf. No other kind is saved, or read back.
import json
import ./cuts { cuts_of }
import ./design { Design, Spot }
import ./footprint { scoring_reach }

// More than this would be too many to number, or to cut before the dough slumps.
pub const max_cuts = 240

// Rounding to a spot can carry a point just past the edge of the top.
const furthest_spot = (scoring_reach * 1000.0).round().to_int_clamped() + 1

pub type Misfit = overcrowded | off_the_top

// The limits as README.md gives them. They're written out, so that a slip above can't move them.
spec fn has_room(design: Design) -> Bool { cuts_of(design).size <= 240 }

spec fn stays_on_top(design: Design) -> Bool {
  every stroke in design.strokes {
    every spot in stroke.trail { spot.x * spot.x + spot.y * spot.y <= 921 * 921 }
  }
}

pub type Fitting { pub readonly design: Design }
  claim has_room(@design) and stays_on_top(@design)

pub fn check_fit(design: Design) -> Fitting {
  claim succeeds == (has_room(design) and stays_on_top(design))
  claim if succeeds { identical(result.design, design) }
  claim if fails :overcrowded { not has_room(design) }
  claim if fails :off_the_top { not stays_on_top(design) }

  if not design.strokes.all(stroke => stroke.trail.all(is_on_top)) { fail Misfit.off_the_top }
  if cuts_of(design).size > max_cuts { fail Misfit.overcrowded }
  Fitting { design }
}

pub fn known_to_fit(design: Design) -> Fitting {
  check_fit(design) catch _ {
    panic("the classics fit, and so does all that has been stored")
  }
}

fn is_on_top(spot: Spot) -> Bool {
  spot.x * spot.x + spot.y * spot.y <= furthest_spot * furthest_spot
}

// Stored text may have been written by hand.
pub fn read_design(text: Str) -> Design? {
  claim if result is some(design) { has_room(design) and stays_on_top(design) }

  found = try json.try_decode<Design>(text)
  _ = check_fit(found) catch _ { return none }
  found
}

pub fn Misfit.advice(self) -> Text {
  match self {
    :overcrowded => "A loaf has room for {max_cuts} cuts. Remove some, or use fewer repeats."
    :off_the_top => "A cut has to stay on top of the loaf."
  }
}
