// Which clumps count against the player, and what they cost.
import ./aim { Aim }
import ./game { Game }
import ./scripted_players {
  drop_straight_down, make, next_meeting, play_out_carefully, run, started,
}
import ./vector { Vector }

fn Game.points_for_next_catch(edit self) -> Int {
  highlight = next_meeting(edit self, is_playing: true)
  expect highlight.feat == :caught
  highlight.points
}

test "the dryer's clump is fished out like any other, and leaves the star" {
  var game = started(:load(:express), 1)
  run(edit game, 10)
  expect game.tumbler.laundry.clump_of(2) == [2, 4]
  expect game.fish_out() == [2, 4] and game.seconds_left() == 40 - 10 - 3
  play_out_carefully(edit game)
  expect game.goals_met().has(:stay_tidy)
}

test "the dryer's clump leaves the streak" {
  var game = started(:load(:express), 1)
  expect game.points_for_next_catch() == 200
  expect next_meeting(edit game).feat == :dryer_clumped
  expect game.points_for_next_catch() == 250
}

test "a tossed sock that lands, and later falls on an odd one, costs the streak and the star" {
  var game = started(:load(:gym_bag), 1)
  expect game.points_for_next_catch() == 200
  run(edit game, 1)
  game.pick(6)
  expect game.toss(drop_straight_down)
  run(edit game, 2)
  expect game.tumbler.in_flight is none and game.tally.streak == 1
  clump = next_meeting(edit game)
  expect clump.feat == :player_clumped and clump.socks == [2, 6]
  expect game.points_for_next_catch() == 200
  play_out_carefully(edit game)
  expect game.phase == :won and not game.goals_met().has(:stay_tidy)
}

test "an odd sock that's tossed into the dryer's clump costs the star" {
  var game = started(:load(:express), 1)
  expect next_meeting(edit game).feat == :dryer_clumped
  while not (game.seconds_left() < 28 and game.tumbler.cloths[4].is_airborne()) { _ = game.tick() }
  game.pick(8)
  expect game.toss(Aim.through(Vector(-150.0, 100.0), game.pattern(8).fabric))
  expect next_meeting(edit game).feat == :player_clumped
    and game.tumbler.laundry.clump_of(8) == [2, 4, 8]
  play_out_carefully(edit game)
  expect game.phase == :won and not game.goals_met().has(:stay_tidy)
}

test "a new sock that sticks to another that was never tossed costs nothing" {
  var game = started(:shift, 2)
  expect make(edit game, :caught).points == 200
  time = game.timer.ticks_left + game.tumbler.drum.ticks_turning
  clump = next_meeting(edit game)
  expect clump.feat == :dryer_clumped and clump.socks == [4, 6] and game.tally.streak == 1
  expect game.timer.ticks_left + game.tumbler.drum.ticks_turning == time
}
