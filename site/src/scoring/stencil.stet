// What goes on the full-size stencil. Everything is in the loaf's own millimeters, so each sheet is
// just a window on the one drawing.
import ./design { Design }
import ./footprint { footprint_of, scoring_reach }
import ./geometry { Point, distance, point }
import ./guide { Step }
import ./labels { Label, labels_of }
import ./sheets { Grid, Sheet, grid_for, overlap, sheet_height, sheet_width }

pub const number_radius = 2.9

// The center, the words at 12 o'clock and each mark for lining up are no bigger than this.
const landmark_radius = 4.5

// `top` has the half width and half height of the outline. `noon` is where 12 o'clock is written,
// and each of the `marks` is in an overlap. There's a label for each step.
pub data Stencil {
  grid: Grid,
  top: Point,
  noon: Point,
  marks: List<Point>,
  steps: List<Step>,
  labels: List<Label>,
}

pub fn stencil_of(design: Design) -> Stencil {
  // It has the guide's own cuts, under the same numbers and in the same places.
  claim identical(result.steps, guide.steps(design)) and result.labels.size == result.steps.size
  claim result.grid == grid_for(design.shape, design.sizes)

  grid = grid_for(design.shape, design.sizes)
  footprint = footprint_of(design)
  top = point(footprint.half_width, footprint.half_height) * scoring_reach

  // There may be no paper beyond the outline, so this is just inside it.
  noon = point(0.0, 6.0 - top.y)
  marks = marks_of(grid).filter(mark => distance(mark, noon) >= 2.0 * landmark_radius)
  landmarks = marks + [Point.zero(), noon]

  steps = guide.steps(design)
  paper = grid.sheets()
  labels = labels_of(steps.map(step => step.cut), number_radius, at => {
    paper.any(sheet => shows_whole_number(sheet, on_paper(grid, at)))
      and landmarks.all(landmark => distance(landmark, at) >= landmark_radius + number_radius)
  })

  Stencil { grid, top, noon, marks, steps, labels }
}

fn on_paper(grid: Grid, at: Point) -> Point {
  if grid.is_turned { point(-at.y, at.x) } else { at }
}

fn shows_whole_number(sheet: Sheet, at: Point) -> Bool {
  // The ring around a number has a thickness too.
  margin = number_radius + 0.5
  margin <= at.x - F64(sheet.left) <= F64(sheet_width) - margin
    and margin <= at.y - F64(sheet.top) <= F64(sheet_height) - margin
}

// Two sheets that meet have four marks in common, along the middle of their overlap.
fn marks_of(grid: Grid) -> List<Point> {
  var marks = List<Point>()
  inset = F64(overlap) / 2.0
  for i, sheet in grid.sheets() {
    corner = point(F64(sheet.left), F64(sheet.top))
    for share in [0.1, 0.3, 0.7, 0.9] {
      if i % grid.columns > 0 { marks.push(corner + point(inset, share * F64(sheet_height))) }
      if i >= grid.columns { marks.push(corner + point(share * F64(sheet_width), inset)) }
    }
  }

  marks
}
