// The ellipse that a loaf covers, seen from above, and where on it a cut can go.
import ./design { Design, Shape, Sizes, Spot, Thousandths }
import ./geometry { Point, point }

// In millimeters.
pub data Footprint { shape: Shape, half_width: F64, half_height: F64 }

pub fn Footprint.new(shape: Shape, sizes: Sizes) -> Footprint {
  (across, down) = sizes.of_loaf(shape)
  Footprint { shape, half_width: 5.0 * F64(across), half_height: 5.0 * F64(down) }
}

// The loaf of this shape that a design starts with. Other sizes are baked and drawn in proportion.
pub fn Footprint.usual(shape: Shape) -> Footprint { Footprint(shape, Sizes {}) }

pub fn footprint_of(design: Design) -> Footprint { Footprint(design.shape, design.sizes) }

// Past this share of the way to the edge, the loaf's side is too steep to score.
pub const scoring_reach = 0.92

// This is 0 in the middle of the loaf, and 1 at its edge.
pub fn Footprint.reach(self, at: Point) -> F64 {
  point(at.x / @half_width, at.y / @half_height).length()
}

pub fn Footprint.is_beyond_edge(self, at: Point) -> Bool { @reach(at) > 1.0 }

pub fn Footprint.can_score(self, at: Point) -> Bool { @reach(at) <= scoring_reach }

pub fn Footprint.kept_on_top(self, at: Point) -> Point {
  if @can_score(at) { at } else { at * (scoring_reach / @reach(at)) }
}

pub fn Footprint.point_at(self, spot: Spot) -> Point {
  point(F64(spot.x) * @half_width, F64(spot.y) * @half_height) / 1000.0
}

pub fn Footprint.spot_at(self, at: Point) -> Spot {
  Spot { x: thousandths(at.x / @half_width), y: thousandths(at.y / @half_height) }
}

fn thousandths(share: F64) -> Thousandths { (share * 1000.0).round().to_int_clamped(-1000, 1000) }
