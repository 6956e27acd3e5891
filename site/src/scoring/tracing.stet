// Turns the wobbly track of a finger or a mouse into the line that a blade would make.
import ./design { Shape, Trail }
import ./geometry { Point, distance, distance_to_path, length, resampled, smoothed }

// Anything under this many millimeters is a tap, and not a cut.
pub const shortest_cut = 5.0

// Returns none if too little of the track is on the loaf.
pub fn trail_of(shape: Shape, track: [Point]) -> Trail? {
  if track.size < 2 { return none }
  dense = resampled(track, 0.5)

  // A slash may start and end in the air. If it strays off in between, it follows the edge.
  first = try dense.find_where(at => shape.can_score(at))
  last = try dense.find_last_where(at => shape.can_score(at))
  on_loaf = dense[first..last + 1].map(at => shape.kept_on_top(at))
  path = smoothed(resampled(on_loaf, 2.5), 4)
  if length(path) < shortest_cut { return none }
  Trail.of(straightened(path).map(at => shape.spot_at(at)))
}

// A line that's nearly straight was meant to be.
fn straightened(take path: List<Point>) -> List<Point> {
  chord: List<Point> = [path[0], path[path.size - 1]]
  leeway = 0.5 + 0.015 * distance(chord[0], chord[1])
  if path.all(at => distance_to_path(chord, at) < leeway) { chord } else { path }
}
