// Turns the wobbly track of a finger or a mouse into the lines that a blade would make.
import ./design { Trail }
import ./footprint { Footprint }
import ./geometry { Point, distance, distance_to_path, length, resampled, smoothed }

// Anything under this many millimeters is a tap, and not a cut.
pub const shortest_cut = 5.0

// There's one for each time that the track crosses enough of the loaf, in the order drawn.
pub fn trails_of(footprint: Footprint, track: [Point]) -> List<Trail> {
  pieces_of(footprint, track).filter_map(piece => trail_of(footprint, piece))
}

// Splits a track at each point that's beyond the loaf's edge. A loaf has no hollows, so the track
// can't leave it between two points that are on it.
fn pieces_of(footprint: Footprint, track: [Point]) -> List<List<Point>> {
  // No piece goes off the loaf and comes back, and none ends before it has to.
  claim every piece in result {
    piece.size >= 2 and every i in 1..piece.size - 1 { not footprint.is_beyond_edge(piece[i]) }
  }

  claim every i in 1..result.size { footprint.is_beyond_edge(result[i][0]) }

  // Each move of the hand is in just one piece, in the order in which they were made.
  claim if track.size > 0 { identical(result.flat_map(piece => piece[1..]), track[1..]) }

  var pieces = List<List<Point>>(), start = 0
  for i in 1..track.size {
    invariant 0 <= start < i
    invariant pieces.is_empty() or i == track.size or footprint.is_beyond_edge(track[start])
    invariant if track.size > 0 {
      identical(pieces.flat_map(piece => piece[1..]), track[1..start + 1])
    }

    if footprint.is_beyond_edge(track[i]) or i == track.size - 1 {
      pieces.push(track[start..i + 1].list())
      start = i
    }
  }

  pieces
}

// Returns none if too little of the piece is on top of the loaf.
fn trail_of(footprint: Footprint, piece: [Point]) -> Trail? {
  dense = resampled(piece, 0.5)

  // A slash may start and end in the air. If it strays down the side in between, it follows the
  // edge of the top.
  first = try dense.find_where(at => footprint.can_score(at))
  last = try dense.find_last_where(at => footprint.can_score(at))
  on_loaf = dense[first..last + 1].map(at => footprint.kept_on_top(at))
  path = smoothed(resampled(on_loaf, 2.5), 4)
  if length(path) < shortest_cut { return none }
  Trail.of(straightened(path).map(at => footprint.spot_at(at)))
}

// A line that's nearly straight was meant to be.
fn straightened(take path: List<Point>) -> List<Point> {
  chord: List<Point> = [path[0], path[path.size - 1]]
  leeway = 0.5 + 0.015 * distance(chord[0], chord[1])
  if path.all(at => distance_to_path(chord, at) < leeway) { chord } else { path }
}
