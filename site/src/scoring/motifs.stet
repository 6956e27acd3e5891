// The small cuts that turn a drawn line into a leaf or a wheat ear. Both grow from where the line
// starts toward where it ends.
import math { pi }
import ./design { Motif, Pairs, Side }
import ./geometry { Point, heading_along, left_of, length, point_along, turned }

pub table Part | label: Str {
  line         | "Line"
  stem         | "Stem"
  grain        | "Grain"
  edge         | "Leaf edge"
  vein         | "Vein"
}

pub data Sprig { part: Part, side: Side, path: List<Point> }

pub fn sprigs(motif: Motif, stem: [Point], pairs: Pairs) -> List<Sprig> {
  match motif {
    :line => []
    :leaf => leaf(stem, pairs)
    :wheat => wheat_ear(stem, pairs)
  }
}

fn wheat_ear(stem: [Point], pairs: Pairs) -> List<Sprig> {
  var grains = List<Sprig>()
  for pair in 0..pairs {
    // The lowest part of the stem is bare, and the grains get smaller toward its tip.
    fraction = 0.25 + 0.75 * F64(pair) / F64(pairs - 1)
    size = (length(stem) * 0.2).clamp(9.0, 19.0) * (1.1 - 0.25 * fraction)
    heading = heading_along(stem, fraction)
    for side in Side.all {
      root = point_along(stem, fraction) + left_of(heading) * (3.5 * side.sign)
      slant = turned(heading, (0.3 * fraction - 0.8) * side.sign)
      grains.push(Sprig { part: :grain, side, path: bowed(root, root + slant * size, side) })
    }
  }

  grains
}

fn leaf(stem: [Point], pairs: Pairs) -> List<Sprig> {
  var cuts = Side.all.map(side => {
    Sprig {
      part: :edge,
      side,
      path: List.filled_by(25, i => on_leaf(stem, 0.1 + 0.9 * F64(i) / 24.0, side.sign)),
    }
  })

  for pair in 0..pairs {
    fraction = 0.18 + 0.56 * F64(pair) / F64(pairs - 1)
    for side in Side.all {
      root = on_leaf(stem, fraction, 0.16 * side.sign)
      tip = on_leaf(stem, fraction + 0.13, 0.76 * side.sign)
      cuts.push(Sprig { part: :vein, side, path: bowed(root, tip, side) })
    }
  }

  cuts
}

// `outward` is 0 on the stem, 1 on the leaf's left edge and -1 on its right.
fn on_leaf(stem: [Point], fraction: F64, outward: F64) -> Point {
  up_blade = ((fraction - 0.1) / 0.9).clamp(0.0, 1.0)
  half_width = min(length(stem) * 0.28, 42.0) * (pi * up_blade.pow(0.85)).sin()
  point_along(stem, fraction) + left_of(heading_along(stem, fraction)) * (half_width * outward)
}

// A short cut that curves a little, as one from the wrist does.
fn bowed(from: Point, to: Point, side: Side) -> List<Point> {
  bulge = left_of(to - from) * (0.07 * side.sign)
  List.filled_by(7, i => from.mix(to, F64(i) / 6.0) + bulge * (pi * F64(i) / 6.0).sin())
}
