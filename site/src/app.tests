import test_tabs { css, wait }
import ./page_steps {
  aim_at, basket_size, fabric_in_hand, fish_out, open_page, readouts, start_game, toss_at,
}

with test_tabs

test "the page opens with socks in the drum, and their partners in the basket" {
  tab = open_page()
  expect tab.name_of(css("#drum")) == "The drum, with 3 socks in it"
  expect tab.texts(css(".wicker button")) == ["nylon", "cotton", "nylon"]
}

test "the README's first catch works, early or late in its second" {
  tab = open_page()
  tab.press("enter")
  for _ in 0..5 { tab.press("up") }
  wait(each(3.1s, 3.9s))
  expect readouts(tab) == ["1:12", "0"] and tab.texts(css(".dial dd")) == ["45°", "70%"]
  tab.press("space")
  wait(1s)
  expect readouts(tab)[1] == "200" and tab.is_visible("1 of 3 pairs")
}

test "a click tosses one sock, and a second click waits for it to land" {
  tab = start_game()
  toss_at(tab, 100.0, 250.0)
  toss_at(tab, 100.0, 250.0)
  expect basket_size(tab) == 2
  wait(1s)
  toss_at(tab, 100.0, 250.0)
  expect tab.name_of(css("#drum")) == "The drum, with 5 socks in it"
}

test "a drag off the door, a right click and an interrupted touch toss nothing" {
  tab = start_game()
  aim_at(tab, 0.0, 0.0)
  tab.pointer_down()
  aim_at(tab, -360.0, -360.0)
  tab.pointer_up()
  tab.right_click(css("#drum"))
  tab.finger_down(css("#drum"), 200.0, 200.0)
  tab.cancel_touch()
  expect basket_size(tab) == 3
  tab.tap(css("#drum"))
  expect basket_size(tab) == 2
}

test "Space tosses the sock that was picked, by a click or by a key" {
  tab = start_game()
  tab.press("d")
  expect fabric_in_hand(tab) == "cotton"
  tab.press("a")
  expect fabric_in_hand(tab) == "nylon"
  tab.click(css(".wicker button", text: "cotton"))
  tab.press("space")
  expect tab.texts(css(".wicker button")) == ["nylon", "nylon"]
}

test "a sock that's picked before the start is still in hand after it" {
  tab = open_page()
  tab.click(css(".wicker button", text: "cotton"))
  wait(5s)
  tab.click("Start the dryer")
  expect readouts(tab)[0] == "1:15" and fabric_in_hand(tab) == "cotton"
  expect tab.texts(css(".advice"))
    == ["Cotton rides a paddle. Its partner will drop at the upper left."]
  tab.press("space")
  expect tab.texts(css(".wicker button")) == ["nylon", "nylon"]
}

test "a sock that missed can be fished out" {
  tab = start_game()
  expect tab.is_disabled(fish_out)
  toss_at(tab, 100.0, 250.0)
  wait(1s)
  tab.click(fish_out)
  expect basket_size(tab) == 3 and tab.is_disabled(fish_out)
}

test "nothing that's clicked or pressed breaks the page" {
  set_time_limit(120s)
  open_page().run_random_steps(40)
}
