// Which springs a blade crosses, and how much it weakens each.
import math { pi }
import ../scoring/cuts { Cut }
import ../scoring/design { Blade }
import ../scoring/geometry { Point, length, resampled, swings }
import ./link { Slit, slack_for }
import ./mesh { Crossing, Mesh }

// Where a cut crosses a spring, and the slit that it makes there.
pub data Nick { crossing: Crossing, slit: Slit }

// They're in order, from the cut's start to its end.
pub fn nicks_of(mesh: Mesh, cut: Cut, seam: Int) -> List<Nick> {
  var nicks = List<Nick>(), traveled = 0.0
  for swing in swings(cut.path) {
    (span, marks) = (length(swing), resampled(swing, 0.5))
    for crossing in mesh.crossings(swing) {
      // The hand moves through an arc, so a swing has its full depth only in the middle.
      depth = depth_reached(cut.blade) * (pi * crossing.along / span).sin().abs().pow(0.6)
      slack = slack_for(depth, min(crossing.along, span - crossing.along))
      nicks.push(Nick {
        crossing: Crossing { ..crossing, along: traveled + crossing.along },
        slit: Slit { seam, slack, heading: steady_heading(marks, crossing.along / span) },
      })
    }

    traveled += span
  }

  nicks.sorted_by(nick => nick.crossing.along)
}

// The way that a path runs over a centimeter, so that a wobble doesn't make a retrace a crossing.
// `marks` are half a millimeter apart along it.
fn steady_heading(marks: [Point], fraction: F64) -> Point {
  last = marks.size - 1
  middle = (fraction * F64(last)).round().to_int_clamped(0, last)
  (marks[min(middle + 10, last)] - marks[max(middle - 10, 0)]).normalize_or_zero()
}

// A tilted blade spends some of its depth going sideways.
fn depth_reached(blade: Blade) -> F64 {
  F64(blade.depth) * (0.75 + 0.25 * F64(blade.angle).to_radians().sin())
}
