// The canvas, and the loop that moves the game and paints it.
import browser
import ./art/scene
import ./session

// A hidden tab gets no frames, so a longer gap than this counts as this long.
const longest_frame_ms = 100.0

pub view Porthole() {
  live socks = session.current.tumbler.laundry.ids_in(:drum).size

  <canvas
    id="drum"
    role="img"
    aria-label="The drum, with {@socks.with_noun("sock", "socks")} in it"
    on.mount={await animate(element)}
  ></canvas>
}

fn animate(canvas: HTMLCanvasElement) {
  pen = canvas.get_context("2d") else return
  var last_frame = await Window.next_frame()
  loop {
    now = await Window.next_frame()
    session.advance(min(now - last_frame, longest_frame_ms) / 1000.0)
    last_frame = now
    scene.paint(pen, fit_to_screen(canvas), session.current)
  }
}

// Gives the canvas one pixel for each of the screen's, and returns its width.
fn fit_to_screen(canvas: HTMLCanvasElement) -> F64 {
  pixels = (F64(canvas.client_width) * window.device_pixel_ratio).to_int_clamped(1, 2000)
  if canvas.width != pixels or canvas.height != pixels {
    canvas.width = pixels
    canvas.height = pixels
  }

  F64(pixels)
}
