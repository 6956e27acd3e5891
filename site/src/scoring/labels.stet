// Decides where each cut's number goes on the guide's diagram, or on the stencil.
import math { tau }
import ./cuts { Cut }
import ./geometry { Point, distance, point, point_along, turned }

// A number that had to stand aside is joined to its cut by a line, from `at` to `on_cut`.
pub data Label { at: Point, on_cut: Point }

// A number sits on its own cut, as near to the start as it can without covering an earlier one. If
// there's no such place, it stands aside from the one that has most room. It only ever goes where
// `may_stand` allows.
pub fn labels_of(cuts: [Cut], radius: F64, may_stand: pure fn(Point) -> Bool) -> List<Label> {
  claim result.size == cuts.size
  claim every label in result { may_stand(label.at) }

  // No number hides another.
  claim every later in 0..result.size {
    every earlier in 0..later {
      distance(result[earlier].at, result[later].at) >= 2.0 * radius
    }
  }

  var labels = List<Label>()
  for cut in cuts {
    choices = [0.0, 0.15, 0.3, 0.45, 0.6, 0.75].map(fraction => point_along(cut.path, fraction))
    clear = choices.first_where(at => may_stand(at) and is_clear(labels, at, radius))
    on_cut = clear else choices.max_by(at => room_at(labels, at)) else cut.path[0]
    labels.push(Label { at: nearest_clear(labels, on_cut, radius, may_stand), on_cut })
  }

  labels
}

// Looks in rings that are 2 mm apart, until they've covered the loaf.
fn nearest_clear(
  taken: [Label],
  near: Point,
  radius: F64,
  may_stand: pure fn(Point) -> Bool,
) -> Point {
  claim may_stand(result) and is_clear(taken, result, radius)

  for ring in 0..=130 {
    places = 1 + 4 * ring
    for i in 0..places {
      at = near + turned(point(2.0 * F64(ring), 0.0), tau * F64(i) / F64(places))
      if may_stand(at) and is_clear(taken, at, radius) { return at }
    }
  }

  panic("a loaf has room for the numbers of all its cuts")
}

fn is_clear(taken: [Label], at: Point, radius: F64) -> Bool {
  taken.all(other => distance(other.at, at) >= 2.0 * radius)
}

fn room_at(taken: [Label], at: Point) -> F64 {
  taken.map(other => distance(other.at, at)).min() else F64.infinity()
}
