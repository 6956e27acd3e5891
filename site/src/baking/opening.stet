// Measures how a seam has opened, from the springs that run across it.
import ../scoring/geometry { Point, heading_at, left_of, length, resampled }
import ./crust { Crust }
import ./tear { Tear }

// A spring that's further from a section than this many millimeters would have next to no weight.
const section_reach = 10.0

// One place on a seam. `shift` is how far it has slid, and `gap` how far its two lips have parted,
// both for each unit of tension.
pub data Section { at: Point, shift: Point, gap: F64 }

// `area` is in square millimeters, for each unit of tension. The sections don't add up to it, since
// a seam that runs over itself has two in the same place.
pub data Opening { sections: List<Section>, area: F64 }

// A cut may come back past a place, with a gash of its own there. So each section is measured just
// from the springs that the blade crossed on its way by.
pub fn Opening.of_cut(crust: Crust, seam: Int, path: [Point]) -> Opening {
  crossings = crust.cut_crossings[seam]
  sections = sections_along(crust, seam, path, along => {
    first = crossings.partition_point(crossing => crossing.along < along - section_reach)
    end = crossings.partition_point(crossing => crossing.along < along + section_reach)
    crossings[first..end].map(crossing => crossing.spring)
  })

  Opening { sections, area: area_of(crust, seam, crossings.map(crossing => crossing.spring)) }
}

pub fn Opening.of_tear(crust: Crust, seam: Int, tear: Tear) -> Opening {
  sections = sections_along(crust, seam, tear.path(), _ => tear.springs)
  Opening { sections, area: area_of(crust, seam, tear.springs) }
}

fn area_of(crust: Crust, seam: Int, springs: [Int]) -> F64 {
  var area = 0.0
  for spring in Set.of(springs) {
    area += crust.area(spring) * crust.links[spring].part_of_area(seam)
  }

  area
}

// `springs_at` gives the springs to measure from, at so many millimeters along the path.
fn sections_along(
  crust: Crust,
  seam: Int,
  path: [Point],
  springs_at: fn(F64) -> List<Int>,
) -> List<Section> {
  points = resampled(path, 1.5)
  stride = length(path) / F64(points.size - 1)
  List.filled_by(points.size, i => {
    section_at(crust, seam, springs_at(F64(i) * stride), points[i], left_of(heading_at(points, i)))
  })
}

// Averages the springs near a place, so that the mesh's own pattern doesn't show.
fn section_at(crust: Crust, seam: Int, springs: [Int], at: Point, left: Point) -> Section {
  var shift = Point.zero(), shift_weight = 1e-30
  var gap = 0.0, gap_weight = 0.01
  for index in springs {
    spring = crust.mesh.springs[index]
    weight = (-(crust.mesh.middle(index) - at).length_squared() / 12.0).exp()
    shift += crust.shifts[spring.from].mix(crust.shifts[spring.to], 0.5) * weight
    shift_weight += weight

    // A spring that crosses at a slant sees only part of the gap. Seams that cross share a spring,
    // and each counts its own part of the gap. A seam that has no part in it counts it as shut.
    squareness = spring.heading.dot(left).abs()
    gap_weight += squareness * squareness * weight
    gap += crust.gap(index) * crust.links[index].part_of_gap(seam) * squareness * weight
  }

  Section { at, shift: shift / shift_weight, gap: gap / gap_weight }
}
