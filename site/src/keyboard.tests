import test_tabs { css }
import ./page_steps { basket_size, fish_out, miss, readouts, start_game }

with test_tabs

test "Space still tosses after a click on Fish out while it's disabled" {
  tab = start_game()
  tab.hover(fish_out)
  tab.pointer_down()
  tab.pointer_up()
  tab.press("space")
  expect basket_size(tab) == 2
}

test "wherever a click lands, Space tosses if the game is still being played" {
  set_time_limit(120s)
  tab = start_game()
  page = tab.bounding_box(css("main"))
  y = page.height * (F64(each(0..6)) + 0.5) / 6.0
  var tosses = 0
  for column in 0..8 {
    tab.point_at(css("main"), page.width * (F64(column) + 0.5) / 8.0, y)
    tab.pointer_down()
    tab.pointer_up()
    if tab.count(css("article, dialog")) == 0 and basket_size(tab) == 3 {
      tab.press("space")
      expect basket_size(tab) == 2
      tosses += 1
    }

    tab.reload()
    tab.click("Start the dryer")
  }

  // The other clicks tossed a sock themselves, or left the game.
  expect tosses >= 2
}

test "Space presses a button that was reached by Tab, and tosses nothing" {
  tab = start_game()
  tab.press("shift+tab")
  tab.press("shift+tab")
  tab.press("space")
  expect tab.is_visible("Unmute") and basket_size(tab) == 3
}

test "holding F fishes once" {
  tab = start_game()
  miss(tab, 2)
  tab.key_down("f")
  tab.key_repeat("f")
  tab.key_up("f")
  expect basket_size(tab) == 2 and readouts(tab) == ["1:11", "0"]
}

test "a shortcut that's held acts once, unless it only runs along the basket" {
  held = commands.filter(command => command.id is not (:previous_sock | :next_sock))
  key = held[each(0..held.size)].keys
  tab = start_game()
  miss(tab, 2)
  before = tab.screen()
  tab.key_down(key)
  pressed_once = tab.screen()
  tab.key_repeat(key)
  expect pressed_once != before and tab.screen() == pressed_once
}
