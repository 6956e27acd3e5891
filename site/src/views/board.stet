// The canvas that shows the loaf on its board.
import browser
import worker
import ../baking/loaf { Loaf }
import ../painting/frame { Frame, sharp }
import ../painting/painter

fn picture_of(bytes: [u8], frame: Frame) -> OffscreenCanvas {
  picture = OffscreenCanvas(frame.columns, frame.rows)
  pen = picture.get_context("2d") else panic("a new canvas has a 2D context")
  pen.put_image_data(ImageData(Uint8ClampedArray(bytes), frame.columns), 0, 0)
  picture
}

fn draw(canvas: HTMLCanvasElement) {
  pen = canvas.get_context("2d") else return
  board = await worker.run(() => painter.paint_board(sharp)) else return
  dough = await worker.run(() => painter.paint_loaf(Loaf.raw(:round), sharp)) else return
  pen.draw_image(picture_of(board, sharp), 0, 0)
  pen.draw_image(picture_of(dough, sharp), 0, 0)
}

pub view Board() {
  <canvas
    width={sharp.columns}
    height={sharp.rows}
    role="img"
    aria-label="The loaf"
    on.mount={await draw(element)}
  ></canvas>
}
