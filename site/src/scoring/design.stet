// A design is all that the baker chooses, and the only thing that's saved.
import json { Json }

pub type Depth = Int where 1 <= it <= 15   // Millimeters.
pub type Angle = Int where 20 <= it <= 90  // Degrees from the dough, so 90 is upright.
pub type Pairs = Int where 2 <= it <= 10
pub type Copies = Int where 1 <= it <= 8
pub type Thousandths = Int where -1000 <= it <= 1000

pub table Shape | label: Str | half_width: F64 | half_height: F64 {
  round         | "Round"    | 100.0           | 100.0
  oval          | "Oval"     | 130.0           | 80.0
}

// Dough that has proofed for longer has less rise left for the oven.
pub table Proof | label: Str   | rise: F64 {
  young         | "Short"      | 1.25
  ready         | "Just right" | 1.0
  tired         | "Long"       | 0.7
}

pub table Motif | label: Str {
  line          | "Line"
  leaf          | "Leaf"
  wheat         | "Wheat ear"
}

// A side of a cut, for someone who looks the way that the blade moves.
pub table Side | sign: F64 {
  left         | 1.0
  right        | -1.0
}

// A tilted blade slides under the crust on one side, and leaves a flap there that lifts as an ear.
pub data Blade { depth: Depth = 10, angle: Angle = 90, flap: Side = :left }

pub fn Blade.is_upright(self) -> Bool { @angle == 90 }

// How a drawn line is cut and repeated. `pairs` counts a leaf's veins or a wheat ear's grains, and
// `copies` is how many times the whole motif goes around the loaf.
pub data Style {
  blade: Blade = Blade {},
  motif: Motif = :line,
  pairs: Pairs = 5,
  copies: Copies = 1,
}

// Leaves and wheat ears are decoration, and would run together at the depth of a main cut. So a
// line that becomes one starts out shallow.
pub fn Style.choose(edit self, motif: Motif) {
  if @motif == :line and motif != :line { @blade.depth = min(@blade.depth, 3) }
  @motif = motif
}

// A place as a share of the loaf's half width and half height, so that a design fits either shape.
pub data Spot { x: Thousandths, y: Thousandths }

pub type Trail = List<Spot> where it.size >= 2

// One line that the baker drew.
pub data Stroke { trail: Trail, style: Style = Style {} }

// The strokes are in the order in which they were made.
pub data Design { shape: Shape = :round, proofing: Proof = :ready, strokes: List<Stroke> = [] }

pub Design is Json

pub fn Design.add(edit self, strokes: [Stroke]) {
  claim @strokes == old @strokes + strokes

  @strokes.extend(strokes)
}

pub fn Design.remove(edit self, index: Int) {
  require 0 <= index < @strokes.size
  claim @strokes == (old @strokes)[..index] + (old @strokes)[index + 1..]

  _ = @strokes.remove(index)
}

pub fn Design.restyle(edit self, index: Int, style: Style) {
  require 0 <= index < @strokes.size
  claim @strokes.size == old @strokes.size
  claim every i, stroke in old @strokes {
    @strokes[i].trail == stroke.trail
      and @strokes[i].style == (if i == index { style } else { stroke.style })
  }

  @strokes[index].style = style
}
