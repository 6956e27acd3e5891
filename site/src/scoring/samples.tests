// Loaves and strokes for tests. The strokes are placed in millimeters on the usual round loaf.
import ./design { Angle, Blade, Depth, Sizes, Spot, Stroke, Style, Trail }
import ./footprint { Footprint }

pub const usual_round = Footprint(:round, Sizes {})
pub const usual_oval = Footprint(:oval, Sizes {})

pub fn line(from: (Int, Int), to: (Int, Int), style: Style = Style {}) -> Stroke {
  Stroke {
    trail: [Spot { x: from.0 * 10, y: from.1 * 10 }, Spot { x: to.0 * 10, y: to.1 * 10 }],
    style,
  }
}

// One drag that goes straight from each of these places to the next.
pub fn through(places: [(Int, Int)], style: Style = Style {}) -> Stroke {
  spots = places.map(((x, y)) => Spot { x: x * 10, y: y * 10 })
  Stroke { trail: Trail.of(spots) else panic("a drag has two ends"), style }
}

// A cut of 12 cm, from left to right.
pub fn across(y: Int, depth: Depth = 10, angle: Angle = 90) -> Stroke {
  line((-60, y), (60, y), style: Style { blade: Blade { depth, angle } })
}
