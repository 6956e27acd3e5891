// The lines that are drawn over the picture of the loaf. The pen counts in millimeters: the loaf's
// own for a mark on it, and those of the usual board for a wash over the whole picture.
import browser
import math { pi, tau }
import ../painting/frame { board_height, board_width }
import ../scoring/cuts { Cut }
import ../scoring/design { Blade }
import ../scoring/geometry { Point, heading_at, left_of, resampled, swings }

type Pen = CanvasRenderingContext2D

fn follow(pen: Pen, path: [Point]) {
  pen.begin_path()
  for at in path { pen.line_to(at.x, at.y) }
}

// A cut in raw dough, which sags further open the deeper it is.
pub fn draw_slit(pen: Pen, cut: Cut) {
  for swing in swings(cut.path) { draw_swing(pen, cut.blade, resampled(swing, 1.0)) }
}

fn draw_swing(pen: Pen, blade: Blade, path: [Point]) {
  half_width = 0.25 + 0.09 * F64(blade.depth)
  undercut = F64(blade.depth) * F64(blade.angle).to_radians().cos() * blade.flap.sign
  fill_sliver(pen, path, 0.0, 0.8 * undercut, "rgb(150 105 55 / 0.2)")
  fill_sliver(pen, path.map(at => at + 0.35), -half_width, half_width, "rgb(255 252 245 / 0.8)")
  fill_sliver(pen, path, -half_width, half_width, "#6d5034")
  fill_sliver(
    pen,
    path.map(at => at + 0.25 * half_width),
    -0.5 * half_width,
    0.5 * half_width,
    "#ad8d66",
  )
}

// Fills a strip between two distances to the left of a path, which narrows to a point at each end.
fn fill_sliver(pen: Pen, path: [Point], from: F64, to: F64, color: Str) {
  follow(pen, beside(path, from) + beside(path, to).reversed())
  pen.fill_style = color
  pen.fill()
}

fn beside(path: [Point], offset: F64) -> List<Point> {
  List.filled_by(path.size, i => {
    fullness = (pi * F64(i) / F64(path.size - 1)).sin().abs().pow(0.55)
    path[i] + left_of(heading_at(path, i)) * (offset * fullness)
  })
}

// A band of light along each of a stroke's cuts.
pub fn draw_highlight(pen: Pen, paths: [List<Point>]) {
  pen.stroke_style = "rgb(40 150 255 / 0.45)"
  pen.line_width = 4.5
  pen.line_cap = :round
  pen.line_join = :round
  for path in paths {
    follow(pen, path)
    pen.stroke()
  }
}

pub fn draw_ring(pen: Pen, at: Point) {
  pen.begin_path()
  pen.arc(at.x, at.y, 6, 0, tau)
  for (width, color) in [(2.4, "black"), (1.2, "white")] {
    pen.line_width = width
    pen.stroke_style = color
    pen.stroke()
  }
}

// The oven's light comes up as the loaf goes in, and is gone when `progress` reaches 1.
pub fn draw_oven_glow(pen: Pen, progress: F64) {
  strength = min(8.0 * min(progress, 1.0 - progress), 1.0)
  glow = pen.create_radial_gradient(0, 0, 70, 0, 0, 220)
  glow.add_color_stop(0, "rgb(255 140 40 / {0.06 * strength})")
  glow.add_color_stop(1, "rgb(235 75 5 / {0.5 * strength})")
  pen.fill_style = glow
  fill_board(pen)
}

pub fn dim(pen: Pen) {
  pen.fill_style = "rgb(10 10 14 / 0.7)"
  fill_board(pen)
}

fn fill_board(pen: Pen) {
  pen.fill_rect(-board_width / 2.0, -board_height / 2.0, board_width, board_height)
}
