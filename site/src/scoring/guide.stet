// The cutting guide, which numbers the cuts and says in kitchen terms how to make each.
import math { tau }
import ./cuts { Cut, cuts_of }
import ./design { Design, Style }
import ./geometry { Point, distance_to_path, heading_along, left_of, length, point_along, swings }

// A cut that strays this many millimeters from straight is curved. It's a hair under 3, so that
// rounding can't make a bow of just that much straight.
const least_bow = 3.0 - 1e-9

pub data Step { key number: Int, cut: Cut }

pub fn steps(design: Design) -> List<Step> {
  // Every drawn cut appears once, in the order in which it was made, and no number is skipped.
  claim result.map(step => step.cut).filter(cut => cut.is_drawn).map(cut => cut.stroke)
    == range_list(0, design.strokes.size)
  claim every i, step in result { step.number == i + 1 }

  // Someone who follows the guide makes just the cuts that the oven is given.
  claim identical(result.map(step => step.cut), cuts_of(design))

  var numbered = List<Step>()
  for i, cut in cuts_of(design) { numbered.push(Step { number: i + 1, cut }) }
  numbered
}

// What the guide calls a stroke's cuts, such as "Cut 3" or "Cuts 4–14".
pub fn numbers_of(cuts: [Cut], stroke: Int) -> Text {
  first = cuts.count(cut => cut.stroke < stroke) + 1
  last = cuts.count(cut => cut.stroke <= stroke)
  if first == last { "Cut {first}" } else { "Cuts {first}–{last}" }
}

pub fn summary(design: Design, cut_count: Int) -> Text {
  "{loaf_size(design)} · Proof: {design.proofing.label} · {cut_count.with_noun("cut", "cuts")}"
}

fn loaf_size(design: Design) -> Text {
  (across, down) = design.sizes.of_loaf(design.shape)
  "{design.shape.label} loaf, {across} × {down} cm"
}

pub fn motif_name(style: Style) -> Text {
  if style.copies == 1 { style.motif.label } else { "{style.motif.label} × {style.copies}" }
}

pub fn Step.title(self) -> Text {
  path = @cut.path
  "{@cut.part.label}, {centimeters(length(path))}{if is_curved(path) { ", curved" } else { "" }}"
}

pub fn Step.route(self) -> Text {
  path = @cut.path
  through = if is_curved(path) { " through {place(point_along(path, 0.5))}" } else { "" }
  "From {place(path[0])}{through} to {place(path[path.size - 1])}"
}

fn is_curved(path: [Point]) -> Bool {
  chord = [path[0], path[path.size - 1]]
  length(path) > 1.025 * length(chord) or path.any(at => distance_to_path(chord, at) >= least_bow)
}

pub fn Step.grip(self) -> Text {
  blade = @cut.blade
  if blade.is_upright() { return "{blade.depth} mm deep, blade upright" }
  longest = swings(@cut.path).max_by(swing => length(swing)) else panic("a path has a swing")
  under_flap = left_of(heading_along(longest, 0.5)) * blade.flap.sign
  "{blade.depth} mm deep, blade at {blade.angle}°, tip {direction(under_flap)}"
}

// The loaf is read as a clock face, with twelve on the far side.
pub fn place(at: Point) -> Text {
  if at.length() < 2.5 { return "the center" }
  half_hours = (at.x.atan2(-at.y) / tau * 24.0).round().to_int_clamped().floor_mod(24)
  hour = if half_hours < 2 { 12 } else { half_hours / 2 }
  "{hour}:{if half_hours % 2 == 0 { "00" } else { "30" }} ({centimeters(at.length())} out)"
}

fn direction(toward: Point) -> Text {
  if toward.x.abs() > toward.y.abs() {
    if toward.x < 0.0 { "to your left" } else { "to your right" }
  } else {
    if toward.y < 0.0 { "away from you" } else { "toward you" }
  }
}

fn centimeters(millimeters: F64) -> Text { "{(millimeters / 10.0).to_fixed(1)} cm" }
