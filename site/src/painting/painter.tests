const small = Frame { columns: 324, rows: 270 }

// The red, green, blue and opacity at a place that's given in millimeters.
fn pixel_at(picture: [u8], x: Int, y: Int) -> List<Int> {
  start = 4 * ((y + 135) * 324 + x + 162)
  picture[start..start + 4].map(byte => Int(byte))
}

test "raw dough is pale, and covers just its own shape" {
  picture = paint_loaf(Loaf.raw(:oval), small)
  expect picture.size == 324 * 270 * 4
  expect pixel_at(picture, 0, 0).all(level => level > 170)
  expect pixel_at(picture, -126, 0)[3] == 255 and pixel_at(picture, 0, -76)[3] == 255
  expect pixel_at(picture, -145, 0)[3] == 0 and pixel_at(picture, 0, -92)[3] == 0
}
