// The canvas, and the loop that moves the game and paints it.
import browser
import ./art/dryer { door_radius }
import ./art/scene
import ./dials
import ./double_clicks
import ./keyboard
import ./session
import ./vector { Vector }

// A hidden tab gets no frames, so a longer gap than this counts as this long.
const longest_frame_ms = 100.0

pub view Porthole() {
  live socks = session.current.tumbler.laundry.ids_in(:drum).size
  var pressed_pointer: Int? = none

  fn press(event: PointerEvent) {
    if event.button != 0 or double_clicks.is_meant_for_notice(event) { return }
    @pressed_pointer = event.id
    dials.point_at(place_of(event))
  }

  // Letting go outside the door calls the toss off.
  fn let_go(event: PointerEvent) {
    if @pressed_pointer != event.id { return }
    @pressed_pointer = none
    dials.point_at(place_of(event))
    if place_of(event).length() <= door_radius { session.toss(dials.current) }
  }

  <canvas
    id="drum"
    role="application"
    tabindex="0"
    aria-label="The drum, with {@socks.with_noun("sock", "socks")} in it"
    on.mount={await animate(element)}
    on.pointerdown={press(event)}
    on.pointermove={dials.point_at(place_of(event))}
    on.pointerup={let_go(event)}
    on.pointercancel={@pressed_pointer = none}
    on.keydown.space={keyboard.press_space(event)}
  ></canvas>
}

fn place_of(event: PointerEvent) -> Vector {
  Vector(event.x / event.width - 0.5, event.y / event.height - 0.5) * scene.span
}

fn animate(canvas: HTMLCanvasElement) {
  pen = canvas.get_context("2d") else return
  var last_frame = await Window.next_frame()
  loop {
    now = await Window.next_frame()
    seconds = min(now - last_frame, longest_frame_ms) / 1000.0
    last_frame = now
    dials.advance_to(now)
    session.advance(seconds)
    scene.paint(pen, fit_to_screen(canvas), session.current, dials.current, session.effects)
  }
}

// Gives the canvas one pixel for each of the screen's, and returns its width.
fn fit_to_screen(canvas: HTMLCanvasElement) -> F64 {
  pixels = (F64(canvas.client_width) * window.device_pixel_ratio).to_int_clamped(1, 2000)
  if canvas.width != pixels or canvas.height != pixels {
    canvas.width = pixels
    canvas.height = pixels
  }

  F64(pixels)
}
