import ../scoring/geometry { Point }

pub fn svg_points(path: [Point]) -> Text {
  path.map(at => "{at.x.to_fixed(1)},{at.y.to_fixed(1)}").join(" ")
}
