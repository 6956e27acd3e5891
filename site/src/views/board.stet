// The canvas that shows the loaf on its board, and takes the cuts.
import browser
import widgets/toasts
import ../baking/oven { Bake, bake_minutes }
import ../baking/report
import ../painting/frame { board_height, board_scale, board_width, sharp }
import ../scoring/geometry { Point, point }
import ../state/baking
import ../state/bench
import ../state/hand
import ./marks
import ./pictures { Still }
import ./strain_map

pub view Board() {
  task redraw {
    restart on pictures.board,
      pictures.dough,
      bench.footprint,
      bench.cuts,
      bench.selected,
      hand.pending,
      pictures.baked,
      baking.pointed_out,
      baking.shows_mesh,
      hand.aim

    await next_draw()
    canvas = document.element("canvas#board")
    draw(canvas.get_context("2d") else return)
  }

  <Canvas/>
}

// This may save a design, so it's kept apart from the drawing, which also shows the bake.
view Canvas() {
  <canvas
    id="board"
    width={sharp.columns}
    height={sharp.rows}
    role={if baking.is_in_oven { "img" } else { "application" }}
    tabindex="0"
    aria-label="{subject()} with {bench.cuts.size.with_noun("cut", "cuts")}"
    class.cuttable={not baking.is_in_oven}
    on.pointerdown={if event.button == 0 { hand.press(event.id, position_of(event)) }}
    on.pointermove={hand.move(event.id, position_of(event), is_ruled: event.shift)}
    on.pointerup={hand.lift(event.id)}
    on.pointercancel={hand.drop(event.id)}
    on.keydown={if not baking.is_in_oven { steer(event) }}
    on.blur={hand.stop_aiming()}
  ></canvas>
}

fn subject() -> Text {
  if not baking.is_in_oven {
    "Floured dough"
  } else if baking.is_done and baking.bake is not none {
    "A baked loaf"
  } else {
    "A baking loaf"
  }
}

pub action save_picture() {
  skip if running

  picture = await document.element("canvas#board").blob("image/png") else {
    toasts.show("This browser wouldn't make the picture.", kind: :error)
    return
  }

  Files.download(File([picture], "rye-loaf.png"))
}

fn steer(event: KeyEvent) {
  match event.key {
    "ArrowLeft" => hand.nudge(point(-5.0, 0.0), event.shift)
    "ArrowRight" => hand.nudge(point(5.0, 0.0), event.shift)
    "ArrowUp" => hand.nudge(point(0.0, -5.0), event.shift)
    "ArrowDown" => hand.nudge(point(0.0, 5.0), event.shift)
    " " | "Enter" => if not event.repeat { hand.lower_or_lift() }
    else => return
  }

  event.prevent_default()
}

fn position_of(event: PointerEvent) -> Point {
  point((event.x / event.width - 0.5) * board_width, (event.y / event.height - 0.5) * board_height)
    * board_scale(bench.footprint)
}

fn draw(pen: CanvasRenderingContext2D) {
  scale = F64(sharp.columns) / board_width
  pen.set_transform(scale, 0, 0, scale, sharp.columns / 2, sharp.rows / 2)
  pen.clear_rect(-board_width / 2.0, -board_height / 2.0, board_width, board_height)
  lay(pen, pictures.board)
  if baking.bake is some(bake) and pictures.baked is some(still) {
    draw_bake(pen, bake, still)
  } else {
    draw_dough(pen)
  }
}

// The pictures fill the canvas whatever the loaf's size, but the marks on them are in its own
// units.
fn measure_by_loaf(pen: CanvasRenderingContext2D, scale: F64) {
  pen.scale(1.0 / scale, 1.0 / scale)
}

fn draw_bake(pen: CanvasRenderingContext2D, bake: Bake, still: Still) {
  lay(pen, still.picture)
  if baking.shows_mesh {
    marks.dim(pen)
  } else {
    marks.draw_oven_glow(pen, still.minute / bake_minutes)
  }

  measure_by_loaf(pen, still.board_scale)
  if baking.shows_mesh { strain_map.draw(pen, bake, still.minute) }
  if baking.pointed_out is some(name) {
    marks.draw_highlight(pen, report.paths_of(bake, still.minute, name))
  }
}

fn draw_dough(pen: CanvasRenderingContext2D) {
  lay(pen, pictures.dough)
  measure_by_loaf(pen, board_scale(bench.footprint))
  marks.draw_highlight(
    pen,
    bench.cuts.filter(cut => cut.stroke == bench.selected).map(cut => cut.path),
  )
  for cut in bench.cuts + hand.pending { marks.draw_slit(pen, cut) }
  if hand.aim is some(at) { marks.draw_ring(pen, at) }
}

fn lay(pen: CanvasRenderingContext2D, picture: OffscreenCanvas?) {
  if picture is some(painted) {
    pen.draw_image(painted, -board_width / 2.0, -board_height / 2.0, board_width, board_height)
  }
}
