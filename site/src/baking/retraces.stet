// Which cut owns a gash, where several run through the same springs.
//
// Cuts that cross each have their own slit, so their order doesn't matter. But where two run
// together, one of them has all the slits that they share, or their one gash would be measured
// twice. That's the first, unless the second is deeper there on the whole.
import ./link { Link, Slit }
import ./nicks { Nick }

// Two cuts cross if they meet at this many degrees or more. Otherwise one retraces the other.
const least_crossing = 10.0

// A pass is deeper than an earlier one if it leaves this many times the slack. That's about 3% more
// depth, which is less than one step of the blade's setting.
const clearly_deeper = 1.1

fn runs_along(slit: Slit, earlier: Slit) -> Bool {
  slit.heading.cross(earlier.heading).abs() < least_crossing.to_radians().sin()
}

// Makes one cut's nicks. Each is a new slit in its spring, or a retrace of one that's there.
pub fn add_nicks(edit links: List<Link>, nicks: [Nick]) {
  // Each retrace has the position of the earlier slit among its spring's.
  var retraces = List<(Nick, Int)>()
  var lead_over_seam = Map<Int, F64>()
  for nick in nicks {
    edit link = links[nick.crossing.spring]
    if link.slits().find_where(earlier => runs_along(nick.slit, earlier)) is some(index) {
      earlier = link.slits()[index]
      lead = nick.slit.slack - clearly_deeper * earlier.slack
      lead_over_seam.get_or_insert(earlier.seam, 0.0) += lead
      retraces.push((nick, index))
    } else {
      link = Link.with_slits(link.slits().list() + [nick.slit])
    }
  }

  // Only now is it known which pass is deeper on the whole.
  for (nick, index) in retraces {
    edit link = links[nick.crossing.spring]
    var slits = link.slits().list()
    edit shared = slits[index]
    if lead_over_seam.get(shared.seam) is some(lead) and lead > 0.0 { shared.seam = nick.slit.seam }
    shared.slack = max(shared.slack, nick.slit.slack)
    link = Link.with_slits(slits)
  }
}
