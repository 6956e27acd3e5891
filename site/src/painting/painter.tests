import ../baking/oven
import ../scoring/design { Blade, Design, Shape, Sizes, Style }
import ../scoring/footprint { Footprint, footprint_of }
import ../scoring/samples { across, line, on_oval, on_round, through, usual_oval }
import ./frame { board_scale }

const small = Frame { columns: 324, rows: 270 }

// The red, green, blue and opacity at a place that's given in millimeters.
fn pixel_at(picture: [u8], x: Int, y: Int) -> List<Int> {
  start = 4 * ((y + 135) * 324 + x + 162)
  picture[start..start + 4].map(byte => Int(byte))
}

test "raw dough is pale, and covers just its own shape" {
  picture = paint_loaf(Loaf.raw(usual_oval), small)
  expect picture.size == 324 * 270 * 4
  expect pixel_at(picture, 0, 0).all(level => level > 170)
  expect pixel_at(picture, -126, 0)[3] == 255 and pixel_at(picture, 0, -76)[3] == 255
  expect pixel_at(picture, -145, 0)[3] == 0 and pixel_at(picture, 0, -92)[3] == 0
}

// Flour is nearly gray, and baked dough is far redder than it's blue.
fn is_brown(pixel: [Int]) -> Bool { pixel[0] > 2 * pixel[2] }

test "a bloom is painted as wide as it's measured, with a dark ridge on the side of its ear" {
  loaf = Loaf.at(oven.bake(Design { proofing: :tired, strokes: [across(0, angle: 30)] }), 40.0)
  picture = paint_loaf(loaf, small)
  half = (loaf.gashes[0].widest() / 2.0).to_int_clamped()
  for y in 1 - half..half - 1 { expect is_brown(pixel_at(picture, 0, y)) }
  expect not is_brown(pixel_at(picture, 0, half + 4))
    and not is_brown(pixel_at(picture, 0, -half - 9))
  expect pixel_at(picture, 0, -half - 2)[0] < pixel_at(picture, 0, half - 6)[0]
}

test "a drag that comes back 2 mm off is painted as wide as the crust has parted" {
  hairpin = through([(-60, 0), (60, 0), (60, 2), (-60, 2)])
  picture = paint_loaf(Loaf.at(oven.bake(Design { strokes: [hairpin] }), 40.0), small)

  // The two passes open by 20 mm each, side by side.
  for y in [-16, 18] { expect is_brown(pixel_at(picture, 0, y)) }
}

// Only the loaf is opaque, and not its shadow.
fn expect_whole(footprint: Footprint, loaf: Loaf) {
  picture = paint_loaf(loaf, small.around(footprint, loaf))
  expect pixel_at(picture, 0, 0)[3] == 255
  for x in -162..162 {
    expect [-135, 134].all(y => pixel_at(picture, x, y)[3] < 255)
  }

  for y in -135..135 {
    expect [-162, 161].all(x => pixel_at(picture, x, y)[3] < 255)
  }
}

test "a loaf is painted whole, raw and baked, even with the deepest cut at its edge" {
  set_time_limit(300s)
  deepest = Style { blade: Blade { depth: 15 } }
  stroke =
    each(line((-34, 85), (34, 85), style: deepest), line((85, -34), (85, 34), style: deepest))
  lively = Design { proofing: :young, strokes: [stroke] }
  design = each(lively, on_round(lively, 30), on_oval(lively, 26, 20), on_oval(lively, 36, 20))
  footprint = footprint_of(design)
  expect_whole(footprint, Loaf.raw(footprint))
  expect_whole(footprint, Loaf.at(oven.bake(design), 40.0))
}

// The blade goes by the board's scale, so the dough has to be painted at the same one.
test "raw dough never needs more than its own board" (shape: Shape, sizes: Sizes) {
  footprint = Footprint(shape, sizes)
  expect small.around(footprint, Loaf.raw(footprint)).board_scale == board_scale(footprint)
}
