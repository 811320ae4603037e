import test_tabs { css, role, wait }
import ./page_steps { basket_size, readouts, start_game }

with test_tabs

test "reading the instructions costs no time" {
  tab = start_game()
  tab.click("How to play")
  wait(3s)
  expect tab.has_text(role(:dialog), "for 200 points, plus 50")
  expect tab.has_text(role(:dialog), "against you only if it holds a sock that you've tossed.")
  expect tab.has_text(role(:dialog), "There's a star at 10, 25 and 40 pairs.")
  expect tab.has_text(role(:dialog), "in flight at 0:00 gets up to one more second to land")
  tab.click("Got it")
  tab.click("Keep going")
  wait(1.5s)
  expect readouts(tab) == ["1:14", "0"]
}

test "a click on the wall closes the instructions, and leaves the game paused" {
  tab = start_game()
  wait(1.5s)
  tab.point_at(css("main"), 10.0, 10.0)
  tab.press("?")
  expect tab.is_visible(role(:dialog))
  tab.pointer_down()
  tab.pointer_up()
  expect not tab.is_visible(role(:dialog))
  wait(3s)
  expect tab.is_visible("Paused") and readouts(tab)[0] == "1:14" and basket_size(tab) == 3
}
