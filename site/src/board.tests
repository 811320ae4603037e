import test_tabs { css, wait }
import ./page_steps { basket_size, open_page, readouts, start_game, toss_at, win_first_load }

with test_tabs

test "a win is still on the board after a reload" {
  tab = start_game()
  win_first_load(tab)
  tab.reload()
  expect tab.texts(css("nav small"))[..2] == ["3 pairs · best 1,090", "4 pairs"]
  expect tab.count(css("nav .earned")) == 3
  expect tab.count(css(`nav [aria-label="3 stars"]`)) == 1
  expect tab.count(css(`nav [aria-label="0 stars"]`)) == 8
}

test "a worse game doesn't replace a better one, or touch another load's" {
  tab = start_game()
  tab.store(
    :local,
    "records",
    `{"bests":{"warm_up":{"score":1100,"stars":1},"gym_bag":{"score":500,"stars":2}}}`,
  )
  win_first_load(tab)
  expect tab.texts(css("nav small"))[..2] == ["3 pairs · best 1,100", "4 pairs · best 500"]
  expect tab.count(css("nav .earned")) == 5
}

test "a win keeps what another tab has just saved, even before this one has heard of it" {
  tab = start_game()
  tab.store(:local, "records", `{"bests":{"gym_bag":{"score":500,"stars":2}}}`, is_heard: false)
  win_first_load(tab)
  tab.reload()
  expect tab.texts(css("nav small"))[..2] == ["3 pairs · best 1,090", "4 pairs · best 500"]
}

test "a best for a load that isn't on the board is never shown, and never lost" {
  tab = open_page()
  tab.store(:local, "records", `{"bests":{"old_load":{"score":7,"stars":1}}}`)
  tab.reload()
  expect tab.count(css("nav button")) == 9 and tab.count(css("nav .earned")) == 0
  tab.click("Start the dryer")
  win_first_load(tab)
  expect tab.texts(css(".advice")) == ["Not an odd sock in the house."]
  expect tab.stored(:local, "records")
    == `{"bests":{"old_load":{"score":7,"stars":1},"warm_up":{"score":1090,"stars":3}}}`
}

test "choosing another load in mid-toss leaves nothing of the last" {
  tab = start_game()
  toss_at(tab, 0.0, -200.0)
  tab.click(css("nav button", showing: "Lost & found"))
  tab.click("Start the dryer")
  expect tab.is_visible("0 of 9 pairs") and basket_size(tab) == 14
  tab.press("space")
  wait(500ms)
  expect readouts(tab) == ["1:25", "0"] and basket_size(tab) == 13
}

test "records that can't be read count as none" {
  tab = open_page()
  tab.store(:local, "records", "lint")
  tab.reload()
  expect tab.texts(css("nav small"))[0] == "3 pairs"
}

test "the night shift is last on the board, and open from the first visit" {
  tab = open_page()
  expect tab.texts(css("nav b"))[7..] == ["Lost & found", "Night shift"]
  tab.click(css("nav button", showing: "Night shift"))
  expect tab.has_text(css("article"), "Socks keep coming until time runs out.")
  tab.click("Start the dryer")
  expect readouts(tab) == ["1:00", "0"] and basket_size(tab) == 3
  expect tab.name_of(css("#drum")) == "The drum, with 3 socks in it"
}
