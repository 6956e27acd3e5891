// Which sheets of paper a full-size stencil takes, and what part of the loaf each one holds.
import ./design { Shape, Sizes }
import ./footprint { scoring_reach }

// In millimeters.
pub const sheet_width = 190
pub const sheet_height = 240
pub const overlap = 10

// How much of the loaf's length and width its top takes.
const top_percent = (scoring_reach * 100.0).round().to_int_clamped()

// Even the biggest loaf is only two sheets across.
pub type Span = Int where 1 <= it <= 2

// A turned loaf lies a quarter clockwise on the paper, with 12 o'clock at the right.
pub data Grid { columns: Span, rows: Span, is_turned: Bool }

// The figures are written out as README.md gives them, so that a slip above can't move them.
spec fn covers_top(columns: Int, rows: Int, across: Int, down: Int) -> Bool {
  92 * across <= 100 * (19 * columns - (columns - 1))
    and 92 * down <= 100 * (24 * rows - (rows - 1))
}

pub fn grid_for(shape: Shape, sizes: Sizes) -> Grid {
  spec across = sizes.of_loaf(shape).0
  spec down = sizes.of_loaf(shape).1
  claim if result.is_turned {
    result.columns == 1 and result.rows == 1 and covers_top(1, 1, down, across)
  } else {
    covers_top(result.columns, result.rows, across, down)
  }

  // No grid is smaller either way round, and the loaf is turned only if that saves a sheet.
  claim every columns in 1..=4 {
    every rows in 1..=4 {
      fewer = columns * rows < result.count()
      as_few = columns * rows <= result.count()
      not (fewer and covers_top(columns, rows, down, across))
        and not ((fewer or (as_few and result.is_turned))
          and covers_top(columns, rows, across, down))
    }
  }

  (across, down) = sizes.of_loaf(shape)
  upright = covering(across, down, false)
  turned = covering(down, across, true)
  if turned.count() < upright.count() { turned } else { upright }
}

fn covering(across: Int, down: Int, is_turned: Bool) -> Grid {
  Grid { columns: sheets_for(across, sheet_width), rows: sheets_for(down, sheet_height), is_turned }
}

// This counts in tenths of a millimeter, which are hundredths of the loaf's centimeters.
fn sheets_for(centimeters: Int, side: Int) -> Span {
  (top_percent * centimeters - 10 * overlap).ceil_div(10 * (side - overlap))
}

pub fn Grid.count(self) -> Int { @columns * @rows }

// `left` and `top` are its corner, in millimeters from the loaf's center.
pub data Sheet { key number: Int, left: Int, top: Int }

// They're in reading order.
pub fn Grid.sheets(self) -> List<Sheet> {
  List.filled_by(@count(), i => Sheet {
    number: i + 1,
    left: edge(i % @columns, @columns, sheet_width),
    top: edge(i / @columns, @rows, sheet_height),
  })
}

// Where one of a line of sheets starts, when the middle of the line is at 0.
fn edge(index: Int, count: Int, side: Int) -> Int {
  index * (side - overlap) - (count * (side - overlap) + overlap) / 2
}

// `x` and `y` are on the paper, in thousandths of a millimeter from the loaf's center.
spec fn is_on(sheet: Sheet, x: Int, y: Int) -> Bool {
  0 <= x - 1000 * sheet.left <= 190_000 and 0 <= y - 1000 * sheet.top <= 240_000
}

// Every place that a cut can reach, which is 92.1% of the way to the edge, is on some sheet.
pub proof fn sheets_leave_nothing_out(shape: Shape, sizes: Sizes, x: Int, y: Int) {
  spec grid = grid_for(shape, sizes)
  spec across = if grid.is_turned { sizes.of_loaf(shape).1 } else { sizes.of_loaf(shape).0 }
  spec down = if grid.is_turned { sizes.of_loaf(shape).0 } else { sizes.of_loaf(shape).1 }
  claim if x.abs() <= 921 * 5 * across and y.abs() <= 921 * 5 * down {
    any sheet in grid.sheets() { is_on(sheet, x, y) }
  }

  // It's on the sheet in its own quarter of the paper.
  spec column = if x > 0 and grid.columns == 2 { 1 } else { 0 }
  spec first_of_row = if y > 0 and grid.rows == 2 { grid.columns } else { 0 }
  prove if x.abs() <= 921 * 5 * across and y.abs() <= 921 * 5 * down {
    is_on(grid.sheets()[first_of_row + column], x, y)
  }
}
