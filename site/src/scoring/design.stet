// A design is all that the baker chooses, and the only thing that's saved.
import json { Json }

// The ends of the four ranges below, which are also the ends of their sliders.
pub const least_depth = 1
pub const most_depth = 15
pub const least_angle = 20
pub const most_angle = 90
pub const least_pairs = 2
pub const most_pairs = 10
pub const least_copies = 1
pub const most_copies = 8

// A depth is in millimeters. An angle is in degrees from the dough, so 90 is upright.
pub type Depth = Int where least_depth <= it <= most_depth
pub type Angle = Int where least_angle <= it <= most_angle
pub type Pairs = Int where least_pairs <= it <= most_pairs
pub type Copies = Int where least_copies <= it <= most_copies
pub type Thousandths = Int where -1000 <= it <= 1000

pub table Shape | label: Str {
  round         | "Round"
  oval          | "Oval"
}

pub type Diameter = Int where 12 <= it <= 30
pub type Length = Int where 20 <= it <= 36
pub type Width = Int where 10 <= it <= 20

// The round's size and the oval's, in centimeters. The defaults are the usual loaves.
pub data Sizes { diameter: Diameter = 20, length: Length = 26, width: Width = 16 }

// A loaf's centimeters from left to right, and from its far side to its near one.
pub fn Sizes.of_loaf(self, shape: Shape) -> (Int, Int) {
  if shape == :round { (@diameter, @diameter) } else { (@length, @width) }
}

// These ranges have to be those of the three types above, which `Sizes.changed` proves.
pub table Dimension | label: Str | shape: Shape | least: Int | most: Int {
  diameter          | "Diameter" | :round       | 12         | 30
  length            | "Length"   | :oval        | 20         | 36
  width             | "Width"    | :oval        | 10         | 20
}

pub fn Dimension.range(self) -> Text { "{@least} to {@most} cm" }

pub fn Sizes.get(self, dimension: Dimension) -> Int {
  match dimension {
    :diameter => @diameter
    :length => @length
    :width => @width
  }
}

// Returns none if that's out of range.
pub fn Sizes.changed(self, dimension: Dimension, centimeters: Int) -> Sizes? {
  claim (result is not none) == (dimension.least <= centimeters <= dimension.most)
  claim if result is some(sizes) {
    every other: Dimension {
      sizes.get(other) == (if other == dimension { centimeters } else { @get(other) })
    }
  }

  match dimension {
    :diameter => Sizes { ..self, diameter: try Diameter.of(centimeters) }
    :length => Sizes { ..self, length: try Length.of(centimeters) }
    :width => Sizes { ..self, width: try Width.of(centimeters) }
  }
}

// Dough that has proofed for longer has less rise left for the oven.
pub table Proof | label: Str   | rise: F64 {
  young         | "Short"      | 1.25
  ready         | "Just right" | 1.0
  tired         | "Long"       | 0.7
}

pub table Motif | label: Str {
  line          | "Line"
  leaf          | "Leaf"
  wheat         | "Wheat ear"
}

// A side of a cut, for someone who looks the way that the blade moves.
pub table Side | sign: F64 {
  left         | 1.0
  right        | -1.0
}

// A tilted blade slides under the crust on one side, and leaves a flap there that lifts as an ear.
pub data Blade { depth: Depth = 10, angle: Angle = 90, flap: Side = :left }

pub fn Blade.is_upright(self) -> Bool { @angle == 90 }

// How a drawn line is cut and repeated. `pairs` counts a leaf's veins or a wheat ear's grains, and
// `copies` is how many times the whole motif goes around the loaf.
pub data Style {
  blade: Blade = Blade {},
  motif: Motif = :line,
  pairs: Pairs = 5,
  copies: Copies = 1,
}

// Leaves and wheat ears are decoration, and would run together at the depth of a main cut. So a
// line that becomes one starts out shallow.
pub fn Style.choose(edit self, motif: Motif) {
  if @motif == :line and motif != :line { @blade.depth = min(@blade.depth, 3) }
  @motif = motif
}

// A place as a share of the loaf's half width and half height, so that a design fits any loaf.
pub data Spot { x: Thousandths, y: Thousandths }

pub type Trail = List<Spot> where it.size >= 2

// One line that the baker drew.
pub data Stroke { trail: Trail, style: Style = Style {} }

// The strokes are in the order in which they were made.
pub data Design {
  shape: Shape = :round,
  sizes: Sizes = Sizes {},
  proofing: Proof = :ready,
  strokes: List<Stroke> = [],
}

pub Design is Json

pub fn Design.add(edit self, strokes: [Stroke]) {
  claim @strokes == old @strokes + strokes

  @strokes.extend(strokes)
}

pub fn Design.remove(edit self, index: Int) {
  require 0 <= index < @strokes.size
  claim @strokes == (old @strokes)[..index] + (old @strokes)[index + 1..]

  _ = @strokes.remove(index)
}

pub fn Design.restyle(edit self, index: Int, style: Style) {
  require 0 <= index < @strokes.size
  claim @strokes.size == old @strokes.size
  claim every i, stroke in old @strokes {
    @strokes[i].trail == stroke.trail
      and @strokes[i].style == (if i == index { style } else { stroke.style })
  }

  @strokes[index].style = style
}

// Returns none if that's out of range. The strokes are shares of the loaf, so they stretch with it.
pub fn Design.resized(self, dimension: Dimension, centimeters: Int) -> Design? {
  claim (result is not none) == (dimension.least <= centimeters <= dimension.most)
  claim if result is some(design) {
    design.sizes.get(dimension) == centimeters
      and identical(design, Design { ..self, sizes: design.sizes })
  }

  Design { ..self, sizes: try @sizes.changed(dimension, centimeters) }
}

// Changing a size back gives exactly the design that the baker had.
pub proof fn resizing_loses_nothing(design: Design, dimension: Dimension, centimeters: Int) {
  claim if design.resized(dimension, centimeters) is some(resized) {
    resized.resized(dimension, design.sizes.get(dimension)) is some(back)
      and identical(back, design)
  }
}
