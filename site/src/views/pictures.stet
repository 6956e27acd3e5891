// Keeps the painted pictures up to date. They're painted in workers, so the page never stalls.
import browser
import worker
import ../baking/loaf { Loaf }
import ../painting/frame { Frame, rough, sharp }
import ../painting/painter
import ../state/baking
import ../state/bench

// With one worker a bake plays at about 9 pictures a second, so several take turns.
const max_painters = 3

// `serial` counts up as stills are asked for, since they may be finished in another order.
pub data Still {
  serial: Int,
  minute: F64,
  is_sharp: Bool,
  board_scale: F64,
  picture: OffscreenCanvas,
}

pub var board: OffscreenCanvas? = none
pub var dough: OffscreenCanvas? = none
pub var baked: Still? = none

var last_serial = 0
var busy_painters = 0

fn picture_of(bytes: [u8], frame: Frame) -> OffscreenCanvas {
  picture = OffscreenCanvas(frame.columns, frame.rows)
  pen = picture.get_context("2d") else panic("a new canvas has a 2D context")
  pen.put_image_data(ImageData(Uint8ClampedArray(bytes), frame.columns), 0, 0)
  picture
}

fn paint(loaf: Loaf, frame: Frame) -> OffscreenCanvas {
  bytes =
    await worker.run(() => painter.paint_loaf(loaf, frame)) else painter.paint_loaf(loaf, frame)
  picture_of(bytes, frame)
}

task paint_board {
  bytes = await worker.run(() => painter.paint_board(sharp)) else painter.paint_board(sharp)
  @board = picture_of(bytes, sharp)
}

task paint_dough {
  restart on bench.footprint

  loaf = Loaf.raw(bench.footprint)
  for frame in [rough, sharp] {
    @dough = await paint(loaf, frame.around(bench.footprint, loaf))
  }
}

fn paint_still(frame: Frame) {
  @last_serial += 1
  (serial, minute) = (@last_serial, baking.minute)
  loaf = Loaf.at(baking.bake else return, minute)
  fitted = frame.around(bench.footprint, loaf)
  picture = await paint(loaf, fitted)
  if serial > (@baked?.serial else 0) {
    @baked = Still {
      serial,
      minute,
      is_sharp: frame == sharp,
      board_scale: fitted.board_scale,
      picture,
    }
  }
}

action paint_rough_still() {
  overlap if running

  @busy_painters += 1
  await paint_still(rough)
  @busy_painters -= 1
}

task follow_clock {
  restart on baking.bake is none

  paint_rough_still.stop()
  @busy_painters = 0
  @baked = none
  while baking.bake is not none {
    minute = baking.minute
    paint_rough_still()
    await sleep(35ms)
    await until baking.minute != minute and @busy_painters < max_painters
  }
}

task sharpen_when_clock_stops {
  run while baking.bake is not none and not baking.is_playing and @busy_painters == 0

  await sleep(120ms)
  await paint_still(sharp)
}
