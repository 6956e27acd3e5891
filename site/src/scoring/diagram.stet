// Lays out the guide's diagram. It's shown about as large for any loaf, so it counts in units of
// its own, which are millimeters on a loaf of the usual size.
import math { pi }
import ./cuts { Cut }
import ./footprint { Footprint }
import ./labels { Label, labels_of }

// Numbers are placed one by one, with gaps, so each needs this many times its radius squared.
const area_of_a_number = 15.0

// The numbers are within `room`. That's the loaf, unless it's too slim to hold them all.
pub data Layout {
  loaf: Footprint,
  room: Footprint,
  cuts: List<Cut>,
  radius: F64,
  labels: List<Label>,
}

pub fn lay_out(footprint: Footprint, real_cuts: [Cut]) -> Layout {
  // A round is drawn as large as the usual one, and an oval no longer than the usual one.
  times_usual = footprint.half_width / Footprint.usual(footprint.shape).half_width
  unit = if footprint.shape == :round { times_usual } else { max(times_usual, 1.0) }

  cuts = real_cuts.map(cut => Cut { ..cut, path: cut.path.map(at => at / unit) })
  loaf = Footprint {
    ..footprint,
    half_width: footprint.half_width / unit,
    half_height: footprint.half_height / unit,
  }

  radius = if cuts.size > 12 { 2.9 } else { 4.5 }
  needed = F64(cuts.size) * area_of_a_number * radius * radius
  room = Footprint { ..loaf, half_height: max(loaf.half_height, needed / (pi * loaf.half_width)) }
  labels = labels_of(cuts, radius, at => room.reach(at) <= 1.0)
  Layout { loaf, room, cuts, radius, labels }
}
