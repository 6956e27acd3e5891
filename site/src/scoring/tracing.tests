import ./design { Shape, Sizes, Spot }
import ./geometry { point, turned }
import ./samples { line, usual_round }

fn traced(track: [(Int, Int)]) -> List<Trail> {
  trails_of(usual_round, track.map(((x, y)) => point(F64(x), F64(y))))
}

expect traced([]).is_empty()
expect traced([(0, 0), (3, 0)]).is_empty()
expect traced([(-120, 110), (120, 110)]).is_empty()

expect traced([(-50, 0), (-20, 1), (20, -1), (50, 0)]) == [line((-50, 0), (50, 0)).trail]

expect traced([(-50, 0), (0, -20), (50, 0)])[0].any(spot => spot.y < -180)

test "a slash from beyond the loaf is trimmed to its top" {
  [[from, to]] = traced([(-150, 0), (150, 0)]) else panic("it's one straight line")
  expect -920 <= from.x <= -915 and 915 <= to.x <= 920
}

test "whatever the hand does, the cut is on the loaf" (track: List<(i8, i8)>) {
  for trail in traced(track.map(((x, y)) => (Int(x), Int(y)))) {
    expect trail.all(spot => spot.x * spot.x + spot.y * spot.y <= 921 * 921)
  }
}

test "a drag may touch the loaf's edge, but ends its cut once it's beyond" {
  expect [100, 101].map(x => traced([(0, 0), (x, 0), (0, 30)]).size) == [1, 2]
}

test "a piece under 5 mm is dropped, and the others keep their order" {
  trails = traced([(0, -40), (150, -40), (150, 0), (91, 0), (150, 0), (150, 40), (0, 40)])
  expect trails.flat_map(trail => trail.map(spot => Int(spot.y))) == [-400, -400, 400, 400]
  expect traced([(88, 0), (150, 0), (0, 250), (-150, 0), (-88, 0)]).is_empty()
  expect traced([(86, 0), (150, 0), (0, 250), (-150, 0), (-86, 0)]).size == 2
}

// Places in millimeters, on the loaf and on the table around it.
type Drag = List<(i8, i8)> where it.size <= 8

fn track_of(drag: [(i8, i8)]) -> List<Point> { drag.map(((x, y)) => point(F64(x), F64(y)) * 1.25) }

test "every part of a cut is by a place where the hand was over the loaf" (
  shape: Shape,
  sizes: Sizes,
  drag: Drag,
) {
  footprint = Footprint(shape, sizes)
  track = track_of(drag)
  if track.is_empty() { return }
  touched = resampled(track, 1.0)
    .filter(at => footprint.reach(at) <= 1.0)
    .map(at => footprint.kept_on_top(at))

  // Smoothing can move a cut by 3 mm, and straightening by 4 more.
  for trail in trails_of(footprint, track) {
    for at in resampled(trail.map(spot => footprint.point_at(spot)), 5.0) {
      expect touched.any(other => distance(at, other) < 7.0)
    }
  }
}

test "a drag cuts just what it would if the blade were lifted while it's off the loaf" (
  shape: Shape,
  sizes: Sizes,
  before: Drag,
  after: Drag,
  degrees: u16,
) {
  footprint = Footprint(shape, sizes)
  share = each(1.001, 1.2)
  away = turned(point(share, 0.0), F64(degrees).to_radians())
    * point(footprint.half_width, footprint.half_height)
  (first, second) = (track_of(before) + [away], [away] + track_of(after))
  expect trails_of(footprint, first + second[1..])
    == trails_of(footprint, first) + trails_of(footprint, second)
}

test "a drag that stays on the loaf is never split" (shape: Shape, sizes: Sizes, drag: Drag) {
  footprint = Footprint(shape, sizes)
  track = track_of(drag).map(at => at * min(1.0, 0.999 / footprint.reach(at)))
  expect trails_of(footprint, track).size <= 1
}
