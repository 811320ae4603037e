// A browser sends no click while two fingers are down. So this presses any button that one finger
// taps while another is on the drum.
import browser
import ./vector { Vector }

// A finger that goes further than this is swiping. It's about what browsers allow for a lone tap.
const widest_tap_pixels = 15.0

data Tap { start: Vector, is_beside_aim: Bool = false }

// The fingers that are down and haven't swiped, by their ids.
var taps = Map<Int, Tap>()

pub fn listen() {
  document.on_touchstart(event => put_down(event), passive: true)
  document.on_touchmove(event => slide(event), passive: true)
  document.on_touchend(event => lift(event))
  document.on_touchcancel(event => {
    for touch in event.changed_touches { _ = @taps.swap_remove(touch.identifier) }
  })
}

fn put_down(event: TouchEvent) {
  for touch in event.changed_touches { @taps[touch.identifier] = Tap { start: place_of(touch) } }
  if event.touches.any(touch => touch.target.as<Element>()?.id == "drum") {
    for _, edit tap in @taps { tap.is_beside_aim = true }
  }
}

fn slide(event: TouchEvent) {
  for touch in event.changed_touches {
    tap = @taps.get(touch.identifier) else continue
    if tap.start.distance_to(place_of(touch)) > widest_tap_pixels {
      _ = @taps.swap_remove(touch.identifier)
    }
  }
}

fn lift(event: TouchEvent) {
  for touch in event.changed_touches {
    tap = @taps.swap_remove(touch.identifier) else continue
    button = touch.target.as<Element>()?.closest("button") else continue
    if not tap.is_beside_aim { continue }

    // If some browser did send a click of its own, the button would be pressed twice.
    event.prevent_default()
    press(button)
  }
}

// The browser's own `button.click()` can follow a link, so using it would let the page navigate
// (see `stet needs`). `Window.click_match` doesn't, but it takes a selector and an index.
fn press(button: HTMLButtonElement) {
  // A sock's button goes if the other finger tosses it.
  index =
    document.query_selector_all("button").find_where(it => it.is_same_node(button)) else return
  Window.click_match("button", index)
}

fn place_of(touch: Touch) -> Vector { Vector(touch.client_x, touch.client_y) }
