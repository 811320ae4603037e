// Playing a load. The other rules of a game are in blame.tests, shift.tests and last_toss.tests.
import ./loads { Load }
import ./scripted_players { drop_straight_down, play_out_carefully, run, started }

// This skips ahead, where playing to the end of a game would take too long.
pub fn set_timer(edit game: Game, ticks: Int) { timer.set_ticks_left(edit game.timer, ticks) }

test "a careful player can earn every star on every load" {
  load = Load.all[each(0..Load.all.size)]
  var game = started(:load(load), 1)
  play_out_carefully(edit game)
  expect game.phase == :won and game.paired.size == load.pairs
  expect game.goals_met().size == 3
  expect game.score() == game.tally.points + 5 * game.seconds_left()
}

test "nothing that happens before the start counts against the player" {
  var game = Game(:load(:warm_up), 1)
  expect not game.toss(Aim {})
  run(edit game, 100)
  expect game.tally == Tally {} and game.seconds_left() == 75
  game.start()
  expect game == started(:load(:warm_up), 1)
}

test "when time runs out, there are no stars and no more tosses" {
  var game = started(:load(:express), 1)
  expect game.toss(drop_straight_down)
  run(edit game, 39)
  expect game.phase == :running and game.seconds_left() == 1
  run(edit game, 1)
  expect game.phase == :timed_out and game.goals_met().is_empty()
  expect not game.toss(Aim {}) and game.fish_out().is_empty()
}

test "fishing costs three seconds, unless there's nothing to fish for" {
  var game = started(:load(:warm_up), 1)
  run(edit game, 3)
  expect game.toss(drop_straight_down)
  expect game.fish_out().is_empty()
  run(edit game, 1)
  expect game.fish_out() == [0]
  expect game.fish_out().is_empty()
  expect game.seconds_left() == 75 - 4 - 3
}

test "picking goes round the basket, and can't reach into the drum" {
  var game = started(:load(:gym_bag), 1)
  expect game.basket() == [1, 3, 5, 6, 7] and game.in_hand() == 1
  game.pick_along(-1)
  expect game.in_hand() == 7
  game.pick_along(2)
  game.pick(0)
  expect game.in_hand() == 3
}

test "fishing can't use up the last of the time" {
  var game = started(:load(:express), 1)
  run(edit game, 35)
  expect game.toss(drop_straight_down)
  run(edit game, 1)
  expect game.can_fish()
  run(edit game, 1)
  expect game.fish_out().is_empty() and game.seconds_left() == 3
}

test "a partner that falls close to the hand can be caught" {
  var game = started(:load(:lost_and_found), 1)
  for _ in 0..432 { _ = game.tick() }
  expect game.tumbler.cloths[0].center().distance_to(aim.hand) < 150.0
  expect game.in_hand() == 1 and game.toss(Aim { angle: 0.0, strength: 1.0 })
  run(edit game, 1)
  expect game.paired == [0] and game.tally.catches == 1
}
