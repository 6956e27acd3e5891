// Classic designs to start from. Places are in hundredths of the way from the middle to the edge.
import ./cuts { Cut, cuts_of }
import ./design { Blade, Copies, Design, Motif, Pairs, Spot, Stroke, Style }

const curve_steps = 30

pub table Pattern | label: Str {
  harvest         | "Harvest"
  cross           | "Cross"
  laurel          | "Laurel"
  window          | "Window"
  swirl           | "Swirl"
  batard          | "Bâtard"
}

pub fn Pattern.design(self) -> Design {
  Design { shape: if self == :batard { :oval } else { :round }, strokes: @strokes() }
}

// A classic is still a classic on another loaf, at another size or with another proof. It's known
// by its cuts, since a line also remembers settings that it isn't using.
pub fn is_own_work(design: Design) -> Bool {
  cuts = cuts_as_made(design)
  not cuts.is_empty()
    and Pattern.all.all(
      pattern => cuts_as_made(Design { ..design, strokes: pattern.strokes() }) != cuts
    )
}

// An upright blade leaves no flap, whichever side was chosen for one.
fn cuts_as_made(design: Design) -> List<Cut> {
  var cuts = cuts_of(design)
  for edit cut in cuts {
    if cut.blade.is_upright() { cut.blade.flap = :left }
  }

  cuts
}

fn Pattern.strokes(self) -> List<Stroke> {
  ear = Blade { depth: 12, angle: 30 }
  match self {
    :harvest => [
      curve((-34, 76), (-62, -14), (8, -82), Style { blade: ear }),
      curve((2, 76), (-4, 10), (34, -50), fine(:wheat, 8)),
      curve((26, 72), (54, 44), (66, -8), fine(:wheat, 6)),
    ]
    :cross => [
      straight((0, -82), (0, 82), Style {}),
      straight((-82, 0), (82, 0), Style {}),
      straight((15, -15), (53, -53), fine(:wheat, 5, copies: 4)),
    ]
    :laurel => [
      curve((-34, 72), (-98, 0), (-34, -72), Style { blade: Blade { ..ear, depth: 8 }, copies: 2 }),
      curve((-2, 72), (8, 0), (-2, -70), fine(:leaf, 7)),
    ]
    :window => [
      straight((-68, -46), (68, -46), Style { blade: Blade { ..ear, flap: :right }, copies: 4 }),
      straight((3, -3), (36, -36), fine(:leaf, 3, copies: 4)),
    ]
    :swirl => [
      curve((5, -9), (50, -22), (48, -72), Style {
        blade: Blade { depth: 8, angle: 45 },
        copies: 7,
      }),
    ]
    :batard => [
      curve((-84, 4), (0, -40), (84, -14), Style { blade: ear }),
      curve((-58, 46), (0, 52), (52, 34), fine(:wheat, 9)),
    ]
  }
}

fn fine(motif: Motif, pairs: Pairs, copies: Copies = 1) -> Style {
  Style { blade: Blade { depth: 3 }, motif, pairs, copies }
}

fn straight(from: (Int, Int), to: (Int, Int), style: Style) -> Stroke {
  Stroke { trail: [from, to].map(((x, y)) => Spot { x: 10 * x, y: 10 * y }), style }
}

// A quadratic Bézier curve, which bends toward `pull`.
fn curve(from: (Int, Int), pull: (Int, Int), to: (Int, Int), style: Style) -> Stroke {
  trail = List.filled_by(curve_steps + 1, gone => {
    Spot { x: blend(from.0, pull.0, to.0, gone), y: blend(from.1, pull.1, to.1, gone) }
  })

  Stroke { trail, style }
}

fn blend(from: Int, pull: Int, to: Int, gone: Int) -> Int {
  left = curve_steps - gone
  10 * (from * left * left + 2 * pull * left * gone + to * gone * gone)
    / (curve_steps * curve_steps)
}
