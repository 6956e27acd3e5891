// The part of the board that a picture shows, and how it's divided into pixels.
import shading { Vec2, vec2 }
import ../baking/loaf { Loaf }
import ../scoring/footprint { Footprint }

// In millimeters, with the middle of the loaf at the middle of the board. That's room for either of
// the usual loaves to rise.
pub const board_width = 324.0
pub const board_height = 270.0

// The loaf's edge is painted a little unevenly, so it needs this much board beyond it.
const least_margin = 3.0

// Of the usual loaves, the oval reaches further to the sides, and the round further up and down.
const usual_half_width = Footprint.usual(:oval).half_width
const usual_half_height = Footprint.usual(:round).half_height

// A loaf that's longer or wider than the usual ones gets a board this many times as large, so that
// it still has room to rise.
pub fn board_scale(footprint: Footprint) -> F64 {
  max(1.0, max(footprint.half_width / usual_half_width, footprint.half_height / usual_half_height))
}

pub data Frame { columns: Int, rows: Int, board_scale: F64 = 1.0 }

pub const sharp = Frame { columns: 1296, rows: 1080 }

// This is quick enough to paint while the loaf is moving.
pub const rough = Frame { columns: 564, rows: 470 }

// A deep cut at the very edge can swell a loaf off even its own board, which then grows to hold it.
pub fn Frame.around(self, footprint: Footprint, loaf: Loaf) -> Frame {
  needed = (loaf.extent() + least_margin) * 2.0
  scale = max(needed.x / board_width, needed.y / board_height)
  Frame { ..self, board_scale: max(board_scale(footprint), scale) }
}

pub fn Frame.pixel_count(self) -> Int { @columns * @rows }

pub fn Frame.pixel_size(self) -> F32 { F32(board_width * @board_scale) / F32(@columns) }

pub fn Frame.position(self, column: Int, row: Int) -> Vec2 {
  vec2(F32(2 * column + 1 - @columns), F32(2 * row + 1 - @rows)) * (@pixel_size() / 2)
}

// The column and row of the pixel that's nearest to a position.
pub fn Frame.pixel_at(self, at: Vec2) -> (Int, Int) {
  pixel = at / @pixel_size() + vec2(F32(@columns), F32(@rows)) / 2
  (pixel.x.to_int_clamped(0, @columns - 1), pixel.y.to_int_clamped(0, @rows - 1))
}
