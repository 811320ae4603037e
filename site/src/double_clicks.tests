import test_tabs { BrowserTab, css, wait }
import ./page_steps { basket_size, open_page }

with test_tabs

test "a double click on the start button doesn't toss a sock" {
  tab = open_page()
  tab.double_click("Start the dryer")
  expect tab.is_enabled("Pause") and basket_size(tab) == 3
}

test "a double tap on the start button doesn't toss a sock" {
  tab = open_page()
  (button, door) = (tab.bounding_box("Start the dryer"), tab.bounding_box(css("#drum")))
  tab.tap("Start the dryer")
  wait(150ms)
  tab.finger_down(
    css("#drum"),
    button.x + button.width / 2.0 - door.x,
    button.y + button.height / 2.0 - door.y,
  )
  tab.finger_up()
  expect tab.is_enabled("Pause") and basket_size(tab) == 3
}

// The place is in pixels, from the canvas's top left corner.
fn press_drum(tab: BrowserTab, x: F64, y: F64, is_finger: Bool) {
  if is_finger {
    tab.finger_down(css("#drum"), x, y)
    tab.finger_up()
  } else {
    tab.point_at(css("#drum"), x, y)
    tab.pointer_down()
    tab.pointer_up()
  }
}

test "extra presses on a notice's button toss nothing, and one that's later or elsewhere does" {
  (label, is_finger) = (each("Start the dryer", "Keep going"), each(false, true))
  tab = open_page()
  if label == "Keep going" {
    tab.click("Start the dryer")
    tab.press("p")
  }

  (button, door) = (tab.bounding_box(label), tab.bounding_box(css("#drum")))
  (x, y) = (button.x + button.width / 2.0 - door.x, button.y + button.height / 2.0 - door.y)
  if is_finger { tab.tap(label) } else { tab.click(label) }
  for wobble in [0.0, 15.0] {
    wait(250ms)
    press_drum(tab, x - wobble, y - wobble, is_finger)
    expect basket_size(tab) == 3
  }

  (delay, shift) = each((500ms, 0.0), (0ms, 80.0))
  wait(delay)
  press_drum(tab, x - shift, y, is_finger)
  expect basket_size(tab) == 2
}
