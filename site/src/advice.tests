import test_tabs { role }
import ./aim { Aim }
import ./loads { Load }
import ./scripted_players { high_lob, started }
import ./page_steps { basket_size, catch_first_sock, fish_out, miss, readouts, start_game }

test "a pair that's wholly in the basket has to be started off" {
  var played = Game(:load(:gym_bag), 1)
  played.pick(6)
  expect advice_for(played).wording.starts_with("Both of these")
  played.pick(5)
  expect advice_for(played).wording.starts_with("Wool is heavy")
}

test "tossing the wrong sock makes a clump, which fishing undoes" with test_tabs {
  tab = start_game()
  tab.press("d")
  catch_first_sock(tab)
  expect tab.has_text(role(:status), "A clump!")
  tab.click(fish_out)
  expect tab.has_text(role(:status), "Cotton rides a paddle")
  expect basket_size(tab) == 4 and readouts(tab) == ["1:09", "0"]
}

test "a player who has missed with every sock is told to fish" with test_tabs {
  tab = start_game()
  miss(tab, 3)
  expect tab.is_visible("The basket is empty.") and tab.has_text(role(:status), "fish a sock")
  expect tab.is_enabled(fish_out)
}

fn Game.play_until(edit self, seconds_left: Int) {
  while @seconds_left() > seconds_left { _ = @tick() }
}

// Tosses all but `kept` socks, and plays until the timer shows `seconds_left`. It tries one aim
// after another, until the drum then has a clump, or has none.
fn late_game(load: Load, kept: Int, seconds_left: Int, has_clump: Bool) -> Game {
  for degrees in -80..130 by 5 {
    var played = started(:load(load), 1)
    while played.seconds_left() > seconds_left and not played.is_over() {
      if played.basket().size > kept { _ = played.toss(Aim.nearest(F64(degrees), 0.7)) }
      _ = played.tick()
    }

    if not played.is_over() and played.tumbler.laundry.has_stuck_clump() == has_clump {
      return played
    }
  }

  panic("no aim gave such a game")
}

// Whether the words suggest a toss, and whether they suggest fishing.
fn suggestions(words: Str) -> (Bool, Bool) {
  lower = words.lower_ascii()
  (
    ["hit it", "land this", "its partner will"].any(it => lower.contains(it)),
    lower.contains("fish"),
  )
}

test "each piece of advice suggests just what its row says" {
  for advice in Advice.all {
    expect suggestions(advice.wording) == (advice.tosses, advice.fishes)
  }
}

test "a clump's advice leaves out a toss with an empty basket, and fishing at 0:03" {
  kept = each(0, 1)
  var played = late_game(:express, kept, 5, true)
  expect played.basket().size == kept
    and suggestions(advice_for(played).wording) == (kept > 0, true)
  played.play_until(3)
  expect played.tumbler.laundry.has_stuck_clump()
    and suggestions(advice_for(played).wording) == (kept > 0, false)
}

test "a player who has missed with every sock isn't told to fish at 0:03" {
  var played = late_game(:warm_up, 0, 4, false)
  expect suggestions(advice_for(played).wording) == (false, true)
  played.play_until(3)
  expect not played.tumbler.laundry.has_stuck_clump()
    and suggestions(advice_for(played).wording) == (false, false)
}

test "during the wait, the advice is that the last toss is still in the air" {
  has_clump = each(false, true)
  var played = late_game(:warm_up, 1, 1, has_clump)
  for _ in 0..110 { _ = played.tick() }
  expect played.toss(high_lob)
  played.play_until(0)
  expect played.tumbler.laundry.has_stuck_clump() == has_clump
  expect advice_for(played).wording == "The last toss is still in the air."
  while not played.is_over() { _ = played.tick() }
  expect advice_for(played).wording == "The dryer has stopped."
}
