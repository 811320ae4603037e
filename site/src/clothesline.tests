import test_tabs { css }
import ./playing { catch_first_sock, start_game }

test "the pair that was caught is the one that's hung up" with test_tabs {
  tab = start_game()
  tossed = tab.name_of(css(".wicker [aria-pressed=true]"))
  expect tab.is_visible("0 of 3 pairs") and tab.count(css(".clothesline [role=img]")) == 0
  catch_first_sock(tab)
  expect tab.is_visible("1 of 3 pairs")
  expect tab.attribute(css(".clothesline [role=img]"), "aria-label") == tossed
}
