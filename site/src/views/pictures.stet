// Keeps the painted pictures up to date. They're painted in workers, so the page never stalls.
import browser
import worker
import ../baking/loaf { Loaf }
import ../painting/frame { Frame, rough, sharp }
import ../painting/painter
import ../state/baking
import ../state/bench

pub data Still { minute: F64, picture: OffscreenCanvas }

pub var board: OffscreenCanvas? = none
pub var dough: OffscreenCanvas? = none
pub var baked: Still? = none

fn picture_of(bytes: [u8], frame: Frame) -> OffscreenCanvas {
  picture = OffscreenCanvas(frame.columns, frame.rows)
  pen = picture.get_context("2d") else panic("a new canvas has a 2D context")
  pen.put_image_data(ImageData(Uint8ClampedArray(bytes), frame.columns), 0, 0)
  picture
}

fn paint(loaf: Loaf, frame: Frame) -> OffscreenCanvas {
  bytes =
    await worker.run(() => painter.paint_loaf(loaf, frame)) else painter.paint_loaf(loaf, frame)
  picture_of(bytes, frame)
}

task paint_board {
  bytes = await worker.run(() => painter.paint_board(sharp)) else painter.paint_board(sharp)
  @board = picture_of(bytes, sharp)
}

task paint_dough {
  restart on bench.design.shape

  @dough = await paint(Loaf.raw(bench.design.shape), sharp)
}

// Paints rough pictures as fast as it can while the clock moves, and a sharp one when it stops.
task paint_bake {
  restart on baking.bake is none

  @baked = none
  loop {
    minute = baking.minute
    loaf = Loaf.at(baking.bake else return, minute)
    @baked = Still { minute, picture: await paint(loaf, rough) }
    if baking.minute != minute { continue }
    if not baking.is_playing { await sleep(120ms) }
    if not baking.is_playing and baking.minute == minute {
      @baked = Still { minute, picture: await paint(loaf, sharp) }
    }

    was_playing = baking.is_playing
    await until baking.minute != minute or baking.is_playing != was_playing
  }
}
