import test_tabs { role, wait }
import ./playing { basket_size, catch_first_sock, fish_out, readouts, start_game, toss_at }

test "a pair that's wholly in the basket has to be started off" {
  var played = Game(:load(:gym_bag), 1)
  played.pick(6)
  expect advice_for(played).starts_with("Both of these")
  played.pick(5)
  expect advice_for(played).starts_with("Wool is heavy")
}

test "tossing the wrong sock makes a clump, which fishing undoes" with test_tabs {
  tab = start_game()
  tab.press("d")
  catch_first_sock(tab)
  expect tab.has_text(role(:status), "A clump!")
  tab.click(fish_out)
  expect tab.has_text(role(:status), "Cotton rides a paddle")
  expect basket_size(tab) == 4 and readouts(tab) == ["1:09", "0"]
}

test "a player who has missed with every sock is told to fish" with test_tabs {
  tab = start_game()
  for _ in 0..3 {
    toss_at(tab, 100.0, 300.0)
    wait(600ms)
  }

  expect tab.is_visible("The basket is empty.") and tab.has_text(role(:status), "fish a sock")
  expect tab.is_enabled(fish_out)
}
