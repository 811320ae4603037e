import test_tabs { css, wait }
import ./page_steps {
  basket_names, basket_size, catch_first_sock, open_page, readouts, start_game, start_shift,
  toss_at, win_first_load,
}

with test_tabs

test "winning a load gives a receipt, and leads to the next" {
  tab = start_game()
  win_first_load(tab)
  expect tab.texts(css("article dt")) == ["Pairs", "68 s to spare", "Total"]
  expect tab.texts(css("article dd")) == ["750", "340", "1,090"]
  expect tab.count(css("article li.met")) == 3
  tab.click("Next load")
  expect tab.is_visible("Load 2: Gym bag")
  expect readouts(tab) == ["1:05", "0"] and basket_size(tab) == 5
}

test "a clump costs a star, even once it's been pulled apart" {
  set_time_limit(120s)
  tab = start_game()
  tab.press("d")
  catch_first_sock(tab)
  expect tab.has_text(css(".advice"), "A clump!")
  tab.press("f")
  for _ in 0..50 {
    if tab.is_disabled("Pause") { break }
    toss_at(tab, -40.0, -100.0)
    wait(1.4s)
    if basket_size(tab) == 0 { tab.press("f") }
  }

  wait(1.5s)
  expect tab.texts(css("article li"))[0] == "Earned: Pair every sock"
  expect tab.texts(css("article li"))[2] == "Missed: Make no clumps"

  // The stars that are lit, on the receipt and on the board, are the ones that were earned.
  earned = tab.texts(css("article li")).filter(goal => goal.starts_with("Earned"))
  expect tab.texts(css("article li.met")) == earned and tab.count(css("nav .earned")) == earned.size
}

test "running out of time says how far the player got" {
  set_time_limit(120s)
  tab = start_game()
  catch_first_sock(tab)
  tab.resize(320, 600)
  wait(73s)
  expect tab.is_visible("You made 1 of 3 pairs.") and readouts(tab) == ["0:00", "200"]
  expect tab.stored(:local, "records") is none
  tab.click("Try again")
  expect readouts(tab) == ["1:15", "0"] and basket_size(tab) == 3
}

test "starting over from a pause gives a game that isn't paused" {
  tab = start_game()
  tab.press("p")
  tab.click("Start over")
  tab.press("p")
  tab.click("Start the dryer")
  wait(1.5s)
  expect readouts(tab) == ["1:14", "0"]
}

test "starting over deals the same load, with other socks" {
  tab = open_page()
  tab.click(css("nav button", showing: "Ski trip"))
  first_deal = basket_names(tab)
  tab.click("Start the dryer")
  tab.press("p")
  tab.click("Start over")
  expect tab.is_visible("Load 3: Ski trip") and basket_size(tab) == 7
  expect basket_names(tab) != first_deal
}

test "a shift with no tosses ends after a minute, with no stars and no new best" {
  set_time_limit(120s)
  tab = start_shift()
  tab.resize(320, 568)
  wait(59.5s)
  expect readouts(tab) == ["0:01", "0"] and tab.stored(:local, "records") is none
  wait(2s)
  expect tab.texts(css("article h2")) == ["Shift over"]
  expect tab.name_of(css("article .stars")) == "0 stars"
  expect tab.texts(css("article dl div")) == ["Pairs 0", "Catches 0", "Longest streak 0", "Score 0"]
  tab.click("Another shift")
  tab.click("Start the dryer")
  expect readouts(tab) == ["1:00", "0"] and basket_size(tab) == 3
}
