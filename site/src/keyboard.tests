import test_tabs { BrowserTab, css, wait }
import ./page_steps { basket_size, fish_out, readouts, start_game, toss_at }

with test_tabs

test "Space still tosses after a click on Fish out while it's disabled" {
  tab = start_game()
  tab.hover(fish_out)
  tab.pointer_down()
  tab.pointer_up()
  tab.press("space")
  expect basket_size(tab) == 2
}

test "wherever a click lands, Space tosses if the game is still being played" {
  set_time_limit(120s)
  tab = start_game()
  page = tab.bounding_box(css("main"))
  y = page.height * (F64(each(0..6)) + 0.5) / 6.0
  var tosses = 0
  for column in 0..8 {
    tab.point_at(css("main"), page.width * (F64(column) + 0.5) / 8.0, y)
    tab.pointer_down()
    tab.pointer_up()
    if tab.count(css("article, dialog")) == 0 and basket_size(tab) == 3 {
      tab.press("space")
      expect basket_size(tab) == 2
      tosses += 1
    }

    tab.reload()
    tab.click("Start the dryer")
  }

  // The other clicks tossed a sock themselves, or left the game.
  expect tosses >= 2
}

test "Space presses a button that was reached by Tab, and tosses nothing" {
  tab = start_game()
  tab.press("shift+tab")
  tab.press("shift+tab")
  tab.press("space")
  expect tab.is_visible("Unmute") and basket_size(tab) == 3
}

test "holding F fishes once" {
  tab = with_two_misses()
  tab.key_down("f")
  tab.key_repeat("f")
  tab.key_up("f")
  expect basket_size(tab) == 2 and readouts(tab) == ["1:11", "0"]
}

fn with_two_misses() -> BrowserTab {
  tab = start_game()
  for _ in 0..2 {
    toss_at(tab, 100.0, 300.0)
    wait(600ms)
  }

  tab
}

test "a shortcut that's held acts once, unless it only runs along the basket" {
  held = commands.filter(command => command.id is not (:previous_sock | :next_sock))
  key = held[each(0..held.size)].keys
  tab = with_two_misses()
  before = tab.screen()
  tab.key_down(key)
  pressed_once = tab.screen()
  tab.key_repeat(key)
  expect pressed_once != before and tab.screen() == pressed_once
}
