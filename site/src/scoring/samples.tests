// Loaves and strokes for tests. The strokes are placed in millimeters on the usual round loaf.
import ./design { Angle, Blade, Depth, Design, Sizes, Spot, Stroke, Style, Trail }
import ./footprint { Footprint }

pub const usual_round = Footprint(:round, Sizes {})
pub const usual_oval = Footprint(:oval, Sizes {})

pub fn line(from: (Int, Int), to: (Int, Int), style: Style = Style {}) -> Stroke {
  Stroke {
    trail: [Spot { x: from.0 * 10, y: from.1 * 10 }, Spot { x: to.0 * 10, y: to.1 * 10 }],
    style,
  }
}

// One drag that goes straight from each of these places to the next.
pub fn through(places: [(Int, Int)], style: Style = Style {}) -> Stroke {
  spots = places.map(((x, y)) => Spot { x: x * 10, y: y * 10 })
  Stroke { trail: Trail.of(spots) else panic("a drag has two ends"), style }
}

// A cut of 12 cm, from left to right.
pub fn across(y: Int, depth: Depth = 10, angle: Angle = 90) -> Stroke {
  line((-60, y), (60, y), style: Style { blade: Blade { depth, angle } })
}

// A design on a round of this many centimeters.
pub fn on_round(design: Design, diameter: Int) -> Design {
  Design { ..design, shape: :round, sizes: Sizes { diameter } }
}

pub fn on_oval(design: Design, length: Int, width: Int) -> Design {
  Design { ..design, shape: :oval, sizes: Sizes { length, width } }
}

// A design at each size that its shape can have.
pub fn at_every_size(design: Design) -> List<Design> {
  if design.shape == :round { return List.filled_by(19, i => on_round(design, 12 + i)) }
  List.filled_by(17 * 11, i => on_oval(design, 20 + i / 11, 10 + i % 11))
}

// Ways to make 240 cuts that leave little room for their numbers: all in one place, or in rows and
// columns whose gaps are too small to use.
pub fn crowds() -> List<List<Stroke>> {
  heaps = [line((87, 0), (92, 0)), line((0, -87), (0, -92)), line((0, 0), (4, 0))]
  heaps.map(stroke => List.filled(240, stroke)) + [6, 8, 11, 16].map(gap => {
    places = List
      .filled_by(41 * 41, i => (6 * (i % 41 - 20), gap * (i / 41 - 20)))
      .filter(((x, y)) => x * x + y * y < 90 * 90)
    List.filled_by(240, i => {
      (x, y) = places[i % places.size]
      line((x, y), (x + 1, y))
    })
  })
}
