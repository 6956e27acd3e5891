fn round_grid(diameter: Int) -> (Int, Int, Bool) { parts(grid_for(:round, Sizes { diameter })) }

fn oval_grid(length: Int, width: Int) -> (Int, Int, Bool) {
  parts(grid_for(:oval, Sizes { length, width }))
}

fn parts(grid: Grid) -> (Int, Int, Bool) { (grid.columns, grid.rows, grid.is_turned) }

test round_grid {
  12 => (1, 1, false)
  20 => (1, 1, false)
  21 => (2, 1, false)
  26 => (2, 1, false)
  27 => (2, 2, false)
  30 => (2, 2, false)
}

test oval_grid {
  20, 10 => (1, 1, false)
  21, 20 => (1, 1, true)
  26, 16 => (1, 1, true)
  27, 10 => (2, 1, false)
  30, 14 => (2, 1, false)
  36, 20 => (2, 1, false)
}

fn corners(diameter: Int) -> List<(Int, Int, Int)> {
  grid_for(:round, Sizes { diameter }).sheets().map(sheet => (sheet.number, sheet.left, sheet.top))
}

test "the sheets are in reading order, centered on the loaf, and overlap by a centimeter" {
  expect corners(20) == [(1, -95, -120)]
  expect corners(25) == [(1, -185, -120), (2, -5, -120)]
  expect corners(30) == [(1, -185, -235), (2, -5, -235), (3, -185, -5), (4, -5, -5)]
}
