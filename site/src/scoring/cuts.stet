// Works out every pass of the blade that a design takes. The dough, the oven and the guide all
// work from this one list.
import math { tau }
import ./design { Blade, Design, Stroke, Style }
import ./footprint { Footprint, footprint_of }
import ./geometry { Point, distance_to_path, length, point, turned }
import ./motifs { Part, sprigs }

// A grain or a vein that's shorter than this, in millimeters, is left out.
const shortest_sprig = 3.0

// `stroke` is the position in the design of the stroke that a cut comes from. The cut is either the
// very line that was drawn, or one of its repeats.
pub data Cut { stroke: Int, is_drawn: Bool, part: Part, blade: Blade, path: List<Point> }

spec fn is_repeated(style: Style) -> Bool { style.motif != :line or style.copies > 1 }

spec fn is_held_alike(blade: Blade, other: Blade) -> Bool {
  blade.depth == other.depth and blade.angle == other.angle
}

pub fn cuts_of(design: Design) -> List<Cut> {
  // Each drawn line is here once, in the order in which they were made.
  claim result.filter(cut => cut.is_drawn).map(cut => cut.stroke)
    == range_list(0, design.strokes.size)
  claim every i in 1..result.size { result[i - 1].stroke <= result[i].stroke }

  // A repeat comes right after the line that it repeats, or after another repeat of that.
  claim every i, cut in result {
    cut.is_drawn or (i > 0 and result[i - 1].stroke == cut.stroke)
  }

  // Nobody is told to make a drawn cut with another's blade, or in another's place.
  claim every cut in result {
    if cut.is_drawn {
      design.strokes.get(cut.stroke) is some(stroke)
        and cut.blade == stroke.style.blade
        and identical(cut.path, drawn_path(footprint_of(design), stroke))
    }
  }

  // A repeat is as deep and as tilted as its line, though its ear may be on the other side.
  claim every cut in result {
    design.strokes.get(cut.stroke) is some(stroke) and is_held_alike(cut.blade, stroke.style.blade)
  }

  // A plain line with no copies is cut just once.
  claim every cut in result {
    cut.is_drawn or (design.strokes.get(cut.stroke) is some(stroke) and is_repeated(stroke.style))
  }

  var cuts = List<Cut>()
  for index, stroke in design.strokes {
    (part, blade) = (main_part(stroke), stroke.style.blade)
    cuts.push(Cut {
      stroke: index,
      is_drawn: true,
      part,
      blade,
      path: drawn_path(footprint_of(design), stroke),
    })

    for repeat in repeats(footprint_of(design), stroke) {
      cuts.push(Cut {
        stroke: index,
        is_drawn: false,
        part: repeat.part,
        blade: repeat.blade,
        path: repeat.path,
      })
    }
  }

  cuts
}

// The stroke that a tap here means, if one of its cuts is within a fingertip of it. Where the lit
// one runs together with others, each tap moves on to the next, or some could never be chosen.
pub fn stroke_near(cuts: [Cut], at: Point, lit: Int?) -> Int? {
  nearest = try cuts.min_by(cut => distance_to_path(cut.path, at))
  least = distance_to_path(nearest.path, at)
  if least >= 8.0 { return none }
  together = cuts.filter(cut => distance_to_path(cut.path, at) < least + 2.0).map(cut => cut.stroke)
  if lit is some(current) and together.has(current) {
    together.first_where(stroke => stroke > current) else together[0]
  } else {
    nearest.stroke
  }
}

fn drawn_path(footprint: Footprint, stroke: Stroke) -> List<Point> {
  claim result.size == stroke.trail.size
  claim every i, spot in stroke.trail { identical(result[i], footprint.point_at(spot)) }

  stroke.trail.map(spot => footprint.point_at(spot))
}

fn main_part(stroke: Stroke) -> Part {
  if stroke.style.motif == :line { :line } else { :stem }
}

data Repeat { part: Part, blade: Blade, path: List<Point> }

// The stroke's own grains or veins, and then each copy of the whole motif, going clockwise.
fn repeats(footprint: Footprint, stroke: Stroke) -> List<Repeat> {
  claim is_repeated(stroke.style) or result.is_empty()
  claim every repeat in result { is_held_alike(repeat.blade, stroke.style.blade) }

  stem = Repeat {
    part: main_part(stroke),
    blade: stroke.style.blade,
    path: drawn_path(footprint, stroke),
  }

  motif = [stem] + sprigs_on_loaf(footprint, stroke)
  var found = motif[1..].list()
  for turn in 1..stroke.style.copies {
    radians = tau * F64(turn) / F64(stroke.style.copies)
    for cut in motif {
      found.push(Repeat { ..cut, path: cut.path.map(at => around(footprint, at, radians)) })
    }
  }

  found
}

fn sprigs_on_loaf(footprint: Footprint, stroke: Stroke) -> List<Repeat> {
  style = stroke.style
  var found = List<Repeat>()
  for sprig in sprigs(style.motif, drawn_path(footprint, stroke), style.pairs) {
    // The flaps lie away from the stem, so the two halves mirror each other.
    blade = Blade { ..style.blade, flap: sprig.side }
    for path in pieces_on_loaf(footprint, sprig.path) {
      found.push(Repeat { part: sprig.part, blade, path })
    }
  }

  found
}

fn pieces_on_loaf(footprint: Footprint, path: [Point]) -> List<List<Point>> {
  var pieces = List<List<Point>>(), start = 0
  for end in 0..=path.size {
    if end < path.size and footprint.can_score(path[end]) { continue }
    if length(path[start..end]) >= shortest_sprig { pieces.push(path[start..end].list()) }
    start = end + 1
  }

  pieces
}

// Moves a point around the loaf at the same share of the way to its edge, so it never falls off.
fn around(footprint: Footprint, at: Point, radians: F64) -> Point {
  half_size = point(footprint.half_width, footprint.half_height)
  turned(at / half_size, radians) * half_size
}
