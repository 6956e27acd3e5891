// Keeps the painted pictures up to date. They're painted in workers, so the page never stalls.
import browser
import worker
import ../baking/loaf { Loaf }
import ../painting/frame { Frame, sharp }
import ../painting/painter
import ../state/bench

pub var board: OffscreenCanvas? = none
pub var dough: OffscreenCanvas? = none

fn picture_of(bytes: [u8], frame: Frame) -> OffscreenCanvas {
  picture = OffscreenCanvas(frame.columns, frame.rows)
  pen = picture.get_context("2d") else panic("a new canvas has a 2D context")
  pen.put_image_data(ImageData(Uint8ClampedArray(bytes), frame.columns), 0, 0)
  picture
}

fn paint(loaf: Loaf, frame: Frame) -> OffscreenCanvas {
  bytes =
    await worker.run(() => painter.paint_loaf(loaf, frame)) else painter.paint_loaf(loaf, frame)
  picture_of(bytes, frame)
}

task paint_board {
  bytes = await worker.run(() => painter.paint_board(sharp)) else painter.paint_board(sharp)
  @board = picture_of(bytes, sharp)
}

task paint_dough {
  restart on bench.design.shape

  @dough = await paint(Loaf.raw(bench.design.shape), sharp)
}
