// The course of a tear, pieced together from the springs that broke.
import ../scoring/geometry { Point, distance, distance_to_path, left_of, smoothed }
import ./mesh { spacing }

// The spine runs from one tip of the tear to the other.
pub data Tear { spine: List<Point>, springs: List<Int> = [] }

// A tear starts at right angles to the spring that broke.
pub fn Tear.across(at: Point, heading: Point) -> Tear {
  Tear { spine: [at - left_of(heading) * 0.5, at + left_of(heading) * 0.5] }
}

pub fn Tear.distance_from_tip(self, at: Point) -> F64 {
  min(distance(@spine[0], at), distance(@spine[@spine.size - 1], at))
}

// Whether a break here is part of this tear, and not a branch or a new one.
pub fn Tear.reaches(self, at: Point) -> Bool {
  @distance_from_tip(at) < 2.0 * spacing or distance_to_path(@spine, at) < spacing
}

pub fn Tear.add(edit self, spring: Int, at: Point) {
  @springs.push(spring)
  is_behind_tip = distance_to_path(@spine, at) < @distance_from_tip(at) - 0.01
  if is_behind_tip { return }
  if distance(@spine[0], at) == @distance_from_tip(at) {
    @spine.insert(0, at)
  } else {
    @spine.push(at)
  }
}

pub fn Tear.path(self) -> List<Point> { smoothed(@spine, 24) }
