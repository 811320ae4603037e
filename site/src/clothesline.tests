import test_tabs { css }
import ./page_steps { basket_names, catch_first_sock, start_game, start_shift, win_first_load }

test "the pair that was caught is the one that's hung up" with test_tabs {
  tab = start_game()
  tossed = tab.name_of(css(".wicker [aria-pressed=true]"))
  expect tab.is_visible("0 of 3 pairs") and tab.count(css(".clothesline [role=img]")) == 0
  catch_first_sock(tab)
  expect tab.is_visible("1 of 3 pairs")
  expect tab.attribute(css(".clothesline [role=img]"), "aria-label") == tossed
}

test "each pair has a peg of its own, in the order that they left" with test_tabs {
  tab = start_game()
  tossed = basket_names(tab)
  win_first_load(tab)
  expect tab.is_visible("3 of 3 pairs")
  for peg, name in tossed {
    expect tab.name_of(css(".clothesline li:nth-child({peg + 1}) [role=img]")) == name
  }
}

test "only a shift shows a stage and the next catch's worth, over nine bare pegs" with test_tabs {
  tab = start_shift()
  expect tab.texts(css(".figures > *")) == ["0 pairs", "Stage 1", "Next catch 200"]
  expect tab.count(css(".clothesline li")) == 9 and tab.count(css(".clothesline [role=img]")) == 0
  tab.click(css("nav button", showing: "Gym bag"))
  expect tab.texts(css(".count")) == ["0 of 4 pairs"] and tab.count(css(".clothesline li")) == 4
}
