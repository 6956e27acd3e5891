// Decides where each cut's number goes on the guide's diagram.
import ./cuts { Cut }
import ./geometry { Point, distance, point_along }

// A number sits on its own cut, as near to the start as it can without covering an earlier one. If
// there's no such place, it goes where there's most room.
pub fn label_spots(cuts: [Cut], radius: F64) -> List<Point> {
  claim result.size == cuts.size

  // No number hides another.
  claim every later in 0..result.size {
    every earlier in 0..later { distance(result[earlier], result[later]) >= 2.0 * radius }
  }

  var spots = List<Point>()
  for cut in cuts {
    choices = [0.0, 0.15, 0.3, 0.45, 0.6, 0.75].map(fraction => point_along(cut.path, fraction))
    clear = choices.first_where(at => room_at(spots, at) >= 2.0 * radius)
    spot = clear else choices.max_by(at => room_at(spots, at)) else cut.path[0]
    spots.push(spot)
  }

  spots
}

fn room_at(taken: [Point], at: Point) -> F64 {
  taken.map(other => distance(other, at)).min() else F64.infinity()
}
