// Strokes for tests, placed in millimeters on a round loaf.
import ./design { Angle, Blade, Depth, Spot, Stroke, Style }

pub fn line(from: (Int, Int), to: (Int, Int), style: Style = Style {}) -> Stroke {
  Stroke {
    trail: [Spot { x: from.0 * 10, y: from.1 * 10 }, Spot { x: to.0 * 10, y: to.1 * 10 }],
    style,
  }
}

// A cut of 12 cm, from left to right.
pub fn across(y: Int, depth: Depth = 10, angle: Angle = 90) -> Stroke {
  line((-60, y), (60, y), style: Style { blade: Blade { depth, angle } })
}
