// The wait for a toss that's in flight at 0:00. test/last_toss.py plays it on the built page.
import ./aim { Aim }
import ./cloth { ticks_per_second }
import ./game { Game, set_timer }
import ./records { Best, Records }
import ./scripted_players {
  aim_at_falling_socks, high_lob, make, make_catches, next_meeting, run, started, toss_for,
}
import ./tally { Feat }
import ./timer { Phase }

// Sets the timer, and plays until it reaches 0:00.
fn Game.run_down_from(edit self, ticks: Int) {
  set_timer(edit self, ticks)
  for _ in 0..ticks { _ = @tick() }
}

// Plays until 0:00, with a toss in flight that will have this outcome `late` ticks afterward.
fn Game.toss_late(edit self, feat: Feat, late: Int = 40) {
  ticks = toss_for(edit self, feat) + 1
  expect ticks > late
  @run_down_from(ticks - late)
}

// Returns how many ticks the wait lasts. All through it, nothing can be tossed, fished or saved.
fn Game.wait_out(edit self) -> Int {
  start = @tumbler.drum.ticks_turning
  while @seconds_left() == 0 and not @is_over() {
    expect not @can_toss() and not @toss(Aim {}) and not @can_fish() and @fish_out().is_empty()
    expect not @has_result() and @stars() == 0
    _ = @tick()
  }

  @tumbler.drum.ticks_turning - start
}

test "a last pair that's caught after 0:00 wins the load, with no time bonus" {
  var game = started(:load(:warm_up), 1), saved = Records {}
  make_catches(edit game, 2)
  game.toss_late(:caught)
  expect game.wait_out() == 40
  expect game.phase == :won and game.seconds_left() == 0 and game.time_bonus() == 0
  expect saved.add_game(game) and saved.best(game.job) == Best { score: 750, stars: 3 }
}

test "a last toss that misses ends the load as it lands, and one that's down by 0:00 gets no wait" {
  var game = started(:load(:warm_up), 1)
  make_catches(edit game, 2)
  expect game.toss(Aim { angle: -30.0, strength: 0.1 })
  var landed = copy game
  while landed.tumbler.in_flight is not none { _ = landed.tick() }
  flight = game.timer.ticks_left - landed.timer.ticks_left
  late = each(60, 1, 0, -1)
  game.run_down_from(flight - late)
  expect game.wait_out() == max(late, 0)
  expect game.phase == :timed_out and game.paired.size == 2
}

test "a catch after 0:00 that isn't a load's last is scored, and the load ends at once" {
  var game = started(:load(:gym_bag), 1), saved = Records {}
  make_catches(edit game, 2)
  game.toss_late(:caught)
  expect game.wait_out() == 40
  expect game.phase == :timed_out and game.paired.size == 3 and game.score() == 750
  expect not saved.add_game(game) and saved == Records {}
}

test "a sock that's still in the air a second after 0:00 is left there" {
  var game = started(:load(:warm_up), 1)
  run(edit game, 1)
  expect game.toss(high_lob)
  game.run_down_from(12)
  game.pick(5)
  expect game.in_hand() == 5 and game.wait_out() == 120
  expect game.phase == :timed_out and game.tumbler.in_flight == 1
  ended = copy game
  run(edit game, 1)
  expect game == ended
}

test "a shift's catch after 0:00 adds its seconds in full, and each later toss gets its second" {
  var game = started(:shift, 1)
  for (score, basket_end) in [(200, 7), (450, 9)] {
    game.toss_late(:caught)
    expect game.wait_out() == 40
    expect game.phase == :running and game.timer.ticks_left == 5 * ticks_per_second
    expect game.score() == score and game.basket().last() == basket_end and game.can_toss()
  }

  expect game.toss(high_lob)
  game.run_down_from(1)
  expect game.wait_out() == 120 and game.phase == :timed_out
}

test "a shift's tenth pair can be caught after 0:00, but a toss that sticks ends it" {
  (feat, phase, time, stage) =
    each((Feat.player_clumped, Phase.timed_out, 0, 1), (:caught, :running, 5, 2))
  var game = started(:shift, 1)
  make_catches(edit game, 9)
  game.toss_late(feat)
  expect game.wait_out() == 40
  expect game.phase == phase and game.seconds_left() == time and game.stars() == 0
  expect game.stage()?.number() == stage and (game.tally.streak == 0) == (feat == :player_clumped)
}

test "in the last stage, a catch after 0:00 is scored and saved, and the shift ends" {
  set_time_limit(120s)
  var game = started(:shift, 1), saved = Records {}
  make_catches(edit game, 53)
  while game.tumbler.drum.ticks_turning < 145 * ticks_per_second { _ = game.tick() }
  _ = make(edit game, :player_clumped)

  // Left in the drum, the tossed sock would clump again and end the new streak.
  while game.tossed.any(id => game.tumbler.laundry.is_in(id, :drum)) {
    expect not game.fish_out().is_empty()
  }

  make_catches(edit game, 2)
  game.toss_late(:caught, late: 20)
  expect game.paired.size == 55 and game.tally.streak == 2
  score = game.score() + 300
  expect game.wait_out() == 20
  expect game.phase == :timed_out and game.paired.size == 56 and game.tally.catches == 56
  expect saved.add_game(game) and saved.best(:shift) == Best { score, stars: 3 }
}

// Returns the feats up to the end of the toss that's in flight, with a list for each tick that has
// any.
fn rest_of_flight(take game: Game) -> List<List<Feat>> {
  var feats = List<List<Feat>>()
  while game.tumbler.in_flight is not none and not game.is_over() {
    feats.push(game.tick().map(highlight => highlight.feat))
  }

  feats.filter(some_feats => not some_feats.is_empty())
}

// A shift's first or second stage, with a toss in flight that other socks will beat to a meeting.
fn before_feat_and_catch(feat: Feat) -> Game {
  for seed in 0..50 {
    var game = started(:shift, seed)
    while game.paired.size < 18 and not game.is_over() {
      was_in_flight = game.tumbler.in_flight is not none
      aim_at_falling_socks(edit game)
      if not was_in_flight and rest_of_flight(game) == [[feat], [:caught]] { return game }
      _ = game.tick()
    }
  }

  panic("no shift had such a toss")
}

test "other socks that meet after 0:00 are scored, and neither end the wait nor cost time" {
  set_time_limit(120s)
  feat = each(Feat.player_clumped, Feat.tumbled)
  var game = before_feat_and_catch(feat)
  before = copy game.tally
  game.run_down_from(1)
  met = next_meeting(edit game)
  expect met.feat == feat and met.seconds == 0 and game.is_waiting()
  caught = next_meeting(edit game)
  expect caught.seconds >= 4 and game.timer.ticks_left == caught.seconds * ticks_per_second
  expect game.score() - before.points
    == if feat == :player_clumped { 200 } else { 300 + 50 * before.streak }
}

test "a clump that empties the timer leaves the toss that's in flight its chance" {
  set_time_limit(120s)
  var game = before_feat_and_catch(:player_clumped)
  set_timer(edit game, 2 * ticks_per_second)
  expect next_meeting(edit game).seconds == -2 and game.is_waiting()
  caught = next_meeting(edit game)
  expect caught.seconds >= 4 and game.timer.ticks_left == caught.seconds * ticks_per_second
}
