// The loaf as it looks at one moment of a bake.
import math { tau }
import ../scoring/design { Blade }
import ../scoring/footprint { Footprint, footprint_of }
import ../scoring/geometry { Point, point }
import ./opening { Opening }
import ./oven { Bake, Stage, bake_minutes, rise_at }

// Most of the crust's stretch goes into height. This share of it shows from above.
const spread = 0.15

// Half of a gash's width lies to each side of `at`.
pub data Rib { at: Point, width: F64 }

// An open seam. `lean` is how far the blade undercut its left lip, or its right if it's negative.
pub data Gash { ribs: List<Rib>, area: F64, depth: F64, lean: F64, is_torn: Bool }

// `outline` has the distance to the loaf's edge at even angles. `baked` runs from 0 to 1.
pub data Loaf { outline: List<F64>, gashes: List<Gash> = [], baked: F64 = 0.0, tension: F64 = 0.0 }

pub fn Loaf.raw(footprint: Footprint) -> Loaf {
  Loaf { outline: bearings(footprint).map(toward => 1.0 / footprint.reach(toward)) }
}

pub fn Loaf.at(bake: Bake, minute: F64) -> Loaf {
  stage = stage_at(bake, minute)
  tension = tension_at(bake, minute)
  gashes = gashes_at(bake, minute)
  Loaf { outline: outline(bake, stage, tension), gashes, baked: minute / bake_minutes, tension }
}

pub fn gashes_at(bake: Bake, minute: F64) -> List<Gash> {
  // Each cut has its gash, and the tears come after those.
  claim result.size == stage_at(bake, minute).openings.size
  claim every seam, it in result { it.is_torn == (seam >= bake.cuts.size) }

  openings = stage_at(bake, minute).openings
  tension = tension_at(bake, minute)
  List.filled_by(openings.size, seam => gash(openings[seam], tension, bake.cuts.get(seam)?.blade))
}

pub fn stage_at(bake: Bake, minute: F64) -> read Stage {
  bake.stages[bake.stages.find_last_where(stage => stage.from_minute <= minute) else 0]
}

pub fn tension_at(bake: Bake, minute: F64) -> F64 {
  stage_at(bake, minute).tension * rise_at(bake.design, minute)
}

// Where a point of the raw dough has got to.
pub fn moved(at: Point, shift: Point, tension: F64) -> Point {
  at + (at * spread + shift) * tension
}

// How far the loaf reaches from its middle, to the left or right and up or down.
pub fn Loaf.extent(self) -> Point {
  var furthest = Point.zero()
  for i, radius in @outline {
    furthest = furthest.max((outward(i, @outline.size) * radius).abs())
  }

  furthest
}

// A seam that no blade made is a tear.
fn gash(opening: Opening, tension: F64, cut_by: Blade?) -> Gash {
  ribs =
    opening.sections.map(it => Rib { at: moved(it.at, it.shift, tension), width: it.gap * tension })
  area = opening.area * tension
  blade = cut_by else return Gash { ribs, area, depth: 10.0, lean: 0.0, is_torn: true }
  Gash {
    ribs,
    area,
    depth: F64(blade.depth),
    lean: F64(blade.angle).to_radians().cos() * blade.flap.sign,
    is_torn: false,
  }
}

pub fn Gash.widest(self) -> F64 { @ribs.map(rib => rib.width).max() else 0.0 }

// A flap peels up as the gash under it opens, but no higher than it was undercut.
pub fn Gash.ear_height(self, width: F64) -> F64 {
  @lean.abs() * @depth * (0.6 * width / @depth).tanh()
}

// A slim loaf turns sharply at its ends, which would have corners if there weren't more of these.
fn bearings(footprint: Footprint) -> List<Point> {
  count =
    96 * ((footprint.half_width / footprint.half_height).powi(2) / 3.0).ceil().to_int_clamped()
  List.filled_by(count, i => outward(i, count))
}

fn outward(index: Int, count: Int) -> Point {
  angle = tau * F64(index) / F64(count)
  point(angle.cos(), angle.sin())
}

// The edge follows the nodes that are near it.
fn outline(bake: Bake, stage: Stage, tension: F64) -> List<F64> {
  footprint = footprint_of(bake.design)
  var rim = List<(Point, Point)>()
  for node, at in bake.mesh.nodes {
    if footprint.reach(at) > 0.96 { rim.push((at, stage.shifts[node])) }
  }

  bearings(footprint).map(toward => {
    edge = toward / footprint.reach(toward)
    var total = Point.zero(), total_weight = 0.0
    for (at, shift) in rim {
      weight = (-(at - edge).length_squared() / 900.0).exp()
      total += shift * weight
      total_weight += weight
    }

    moved(edge, total / total_weight, tension).dot(toward)
  })
}
