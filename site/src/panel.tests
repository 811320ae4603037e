import test_tabs { css, wait }
import ./page_steps {
  basket_size, catch_first_sock, fish_out, open_page, readouts, start_game, toss_at,
}

with test_tabs

test "the timer waits for the start, and a catch is added to the score" {
  tab = open_page()
  wait(2s)
  expect readouts(tab) == ["1:15", "0"]
  tab.click("Start the dryer")
  catch_first_sock(tab)
  expect readouts(tab) == ["1:12", "200"]
}

test "while it's paused, no time passes and no sock goes in or out" {
  tab = start_game()
  toss_at(tab, 100.0, 250.0)
  wait(1.5s)
  tab.click("Pause")
  wait(3s)
  toss_at(tab, 100.0, 250.0)
  tab.press("f")
  expect readouts(tab) == ["1:14", "0"] and basket_size(tab) == 2 and tab.is_disabled(fish_out)
  tab.press("p")
  tab.press("f")
  expect readouts(tab) == ["1:11", "0"] and basket_size(tab) == 3
  tab.press("space")
  expect basket_size(tab) == 2
}

test "muting lasts through a reload, and leaves Space for tossing" {
  tab = start_game()
  tab.click("Mute")
  tab.press("space")
  expect basket_size(tab) == 2
  tab.reload()
  expect tab.is_visible("Unmute")
  tab.press("m")
  expect tab.is_visible("Mute")
}

test "leaving the tab pauses the game" {
  tab = start_game()
  tab.hide()
  tab.show()
  wait(2s)
  expect tab.is_visible("Paused") and readouts(tab) == ["1:15", "0"]
}
