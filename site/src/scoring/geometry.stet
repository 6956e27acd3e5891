// Points and paths on the loaf, seen from above. They're in millimeters from its middle, with y
// pointing down, toward the baker.
import vectors { Vec2 }

pub type Point = Vec2<F64>

pub fn point(x: F64, y: F64) -> Point { Point { x, y } }

pub fn distance(from: Point, to: Point) -> F64 { (to - from).length() }

// What's on the left hand of someone who walks this way.
pub fn left_of(heading: Point) -> Point { point(heading.y, -heading.x) }

pub fn turned(offset: Point, radians: F64) -> Point {
  offset.rotate(point(radians.cos(), radians.sin()))
}

pub fn length(path: [Point]) -> F64 {
  var total = 0.0
  for i in 1..path.size { total += distance(path[i - 1], path[i]) }
  total
}

// The point that's this fraction of the way along a path.
pub fn point_along(path: [Point], fraction: F64) -> Point {
  var remaining = length(path) * fraction.clamp(0.0, 1.0)
  for i in 1..path.size {
    step = distance(path[i - 1], path[i])
    if remaining < step { return path[i - 1].mix(path[i], remaining / step) }
    remaining -= step
  }

  path[path.size - 1]
}

pub fn heading_along(path: [Point], fraction: F64) -> Point {
  (point_along(path, fraction + 0.02) - point_along(path, fraction - 0.02)).normalize_or_zero()
}

pub fn heading_at(path: [Point], index: Int) -> Point {
  (path[min(index + 1, path.size - 1)] - path[max(index - 1, 0)]).normalize_or_zero()
}

// The same path, with evenly spaced points that are at most `spacing` apart.
pub fn resampled(path: [Point], spacing: F64) -> List<Point> {
  steps = (length(path) / spacing).ceil().to_int_clamped(low: 1)
  stride = length(path) / F64(steps)
  var points: List<Point> = [path[0]]
  var traveled = 0.0
  for i in 1..path.size {
    segment = distance(path[i - 1], path[i])
    while points.size < steps and F64(points.size) * stride < traveled + segment {
      points.push(path[i - 1].mix(path[i], (F64(points.size) * stride - traveled) / segment))
    }

    traveled += segment
  }

  points + [path[path.size - 1]]
}

// Evens out wobbles, and leaves the two ends where they are.
pub fn smoothed(take path: List<Point>, passes: Int) -> List<Point> {
  for _ in 0..passes {
    before = copy path
    for i in 1..path.size - 1 {
      path[i] = (before[i - 1] + before[i] * 2.0 + before[i + 1]) / 4.0
    }
  }

  path
}

// Splits a path wherever it doubles back. The hand stops there, as it does at either end.
pub fn swings(path: [Point]) -> List<List<Point>> {
  var found = List<List<Point>>(), start = 0
  for i in 1..path.size - 1 {
    if doubles_back_at(path, i) {
      found.push(path[start..i + 1].list())
      start = i
    }
  }

  found + [path[start..].list()]
}

// Whether the way in and the way out are still within 3 mm of each other, 5 mm from this point.
fn doubles_back_at(path: [Point], index: Int) -> Bool {
  behind = walked(path, index, -1, 5.0) else return false
  ahead = walked(path, index, 1, 5.0) else return false
  distance(behind, ahead) < 3.0
}

// `step` is 1 to walk forward from a point, and -1 to walk back. Returns none if the path runs out.
fn walked(path: [Point], from: Int, step: Int, millimeters: F64) -> Point? {
  var index = from, remaining = millimeters
  while path.get(index + step) is some(next) {
    stride = distance(path[index], next)
    if remaining < stride { return path[index].mix(next, remaining / stride) }
    remaining -= stride
    index += step
  }

  none
}

// How far along a segment its nearest point to the target is, from 0 to 1.
pub fn nearest_fraction(from: Point, to: Point, target: Point) -> F64 {
  span = to - from
  if span.length_squared() == 0.0 { return 0.0 }
  ((target - from).dot(span) / span.length_squared()).clamp(0.0, 1.0)
}

pub fn distance_to_path(path: [Point], target: Point) -> F64 {
  var least = F64.infinity()
  for i in 1..path.size {
    nearest = path[i - 1].mix(path[i], nearest_fraction(path[i - 1], path[i], target))
    least = min(least, distance(nearest, target))
  }

  least
}
