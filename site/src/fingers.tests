import test_tabs { BrowserTab, css, open_blank_tab, wait }
import ./playing { basket_size, fabric_in_hand, fish_out, pixel, readouts, toss_at }

with test_tabs

const cotton = css(".wicker button", text: "cotton")

fn start_on_phone() -> BrowserTab {
  tab = open_blank_tab()
  tab.add_touch_screen()
  tab.resize(390, 800)
  tab.visit("/")
  tab.set_frame_rate(10)
  tab.tap("Start the dryer")
  tab
}

// The first finger aims. The place is measured from the axle, in the drum's units.
fn hold_drum(tab: BrowserTab, x: F64, y: F64) {
  (left, top) = pixel(tab, x, y)
  tab.finger_down(css("#drum"), left, top)
}

fn touch(tab: BrowserTab, target: Str) {
  box = tab.bounding_box(target)
  tab.finger_down(target, box.width / 2.0, box.height / 2.0, finger: 2)
}

fn tap_beside(tab: BrowserTab, target: Str) {
  touch(tab, target)
  tab.finger_up(finger: 2)
}

test "a second finger picks a sock, and the first tosses it where it's aiming" {
  tab = start_on_phone()
  wait(3s)
  hold_drum(tab, -31.0, -136.0)
  tap_beside(tab, cotton)
  expect fabric_in_hand(tab) == "cotton" and basket_size(tab) == 3
  tab.finger_up()
  expect tab.texts(css(".wicker button")) == ["nylon", "nylon"]

  // That's where a nylon sock is about to be.
  wait(800ms)
  expect tab.has_text(css(".advice"), "A clump!")
}

test "a second finger fishes once, and pauses, and then the first tosses nothing" {
  tab = start_on_phone()
  tab.tap(cotton)
  wait(11s)
  toss_at(tab, -31.0, -136.0)
  wait(4.3s)
  expect readouts(tab)[0] == "1:00" and tab.has_text(css(".advice"), "A clump!")
  hold_drum(tab, 0.0, 0.0)
  tap_beside(tab, fish_out)
  expect readouts(tab)[0] == "0:57" and basket_size(tab) == 4
  tap_beside(tab, "Pause")
  expect tab.is_visible("Paused")
  tab.finger_up()
  wait(1s)
  expect tab.is_visible("Paused") and readouts(tab)[0] == "0:57" and basket_size(tab) == 4
}
