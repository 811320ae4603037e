import ./aim { Aim }
import ./cloth { tick_seconds, ticks_per_second }
import ./game { Game, set_timer }
import ./scripted_players {
  aim_at_falling_socks, high_lob, line_up, make, make_catches, press_space_blindly, run, started,
}
import ./records { Best, Records }
import ./scoring { Highlight }
import ./timer { Phase }

fn in_play(played: Game) -> List<Int> { played.tumbler.laundry.ids_in(:drum) + played.basket() }

test "a shift starts with three socks against the wall, and their partners in the basket" (
  seed: Int,
) {
  played = started(:shift, seed)
  expect played.seconds_left() == 60 and played.stage() == Stage.first
  expect played.tumbler.drum.paddles == 4 and played.tumbler.drum.speed == 0.55
  expect played.tumbler.laundry.clumps() == [[0], [2], [4]] and played.basket() == [1, 3, 5]
  for id in [0, 2, 4] {
    sock = played.tumbler.cloths[id]
    expect played.pattern(id) == played.pattern(id + 1) and not sock.is_airborne()
    expect sock.spine().all(point => point.length() + sock.fabric.girth > drum.radius - 0.001)
  }
}

test "the start lays out the socks that were on show, and keeps the one that was picked" {
  var played = Game(:shift, 1)
  shown = [1, 3, 5].map(id => played.pattern(id))
  run(edit played, 20)
  played.pick(5)
  played.start()
  expect [1, 3, 5].map(id => played.pattern(id)) == shown and played.in_hand() == 5
  expect played.tumbler == started(:shift, 1).tumbler and played.seconds_left() == 60
}

test "twenty fresh shifts begin with all sorts of fabrics, colors and motifs" {
  firsts = List.filled_by(20, seed => [0, 2, 4].map(id => started(:shift, seed).pattern(id)))
  expect Set.of(firsts.map(three => three.map(pattern => pattern.fabric))).size >= 10
  expect Set.of(firsts.flat_map(three => three.map(pattern => pattern.ground))).size == 9
  expect Set.of(firsts.flat_map(three => three.map(pattern => pattern.motif))).size == 5
}

test "the drum speeds up in even steps, from the first load's speed to the last's" {
  speeds = Stage.all.map(stage => stage.speed().to_fixed(6))
  expect speeds == ["0.550000", "0.580000", "0.610000", "0.640000", "0.670000", "0.700000"]
}

test "a pair that leaves is replaced at once, and the sock that was picked stays in hand" {
  var played = started(:shift, 1)
  line_up(edit played, :caught)
  waiting = played.basket()
  played.pick(waiting[1])
  expect played.tick().size == 1
  expect played.basket() == waiting + [7] and played.in_hand() == waiting[1]
  expect played.tumbler.laundry.ids_in(:drum).size == 3 and played.tumbler.laundry.is_in(6, :drum)
}

// A shift with this many ticks left, and its first catch due in the next.
fn about_to_catch(ticks_left: Int) -> Game {
  var played = started(:shift, 1)
  line_up(edit played, :caught)
  set_timer(edit played, ticks_left)
  played
}

test "in a shift, a first catch adds five seconds, and a tumble adds none" {
  var played = about_to_catch(56 * ticks_per_second)
  expect played.tick().map(highlight => highlight.seconds) == [5]
  expect played.seconds_left() == 61 and played.score() == 200
  expect played.tally.next_catch_points() == 250

  line_up(edit played, :tumbled)
  ticks_left = played.timer.ticks_left
  expect played.tick().map(highlight => highlight.seconds) == [0]
  expect played.timer.ticks_left == ticks_left - 1 and played.score() == 300
  expect played.tumbler.cloths.size == 10 and played.basket().last() == 9
}

test "a catch on a shift's last tick keeps it going" {
  var played = about_to_catch(1)
  _ = played.tick()
  expect played.phase == :running and played.timer.ticks_left == 5 * ticks_per_second
}

test "the player's clump costs two seconds, which may end the shift" {
  (before, after, phase) =
    each((30, 28, Phase.running), (3, 1, :running), (2, 0, :timed_out), (1, 0, :timed_out))
  var played = started(:shift, 1)
  _ = make(edit played, :caught)
  line_up(edit played, :player_clumped)
  set_timer(edit played, before * ticks_per_second)
  expect played.tick().map(highlight => highlight.seconds) == [-2]
  expect played.seconds_left() == after and played.phase == phase
  expect played.tally.next_catch_points() == 200
}

test "sixty catches go through every stage, and the paddles never jump" {
  set_time_limit(120s)
  var played = started(:shift, 1), catches = List<Highlight>()
  for made in 1..=60 {
    line_up(edit played, :caught)
    before = copy played.tumbler.drum
    catches.append(played.tick().filter(highlight => highlight.feat == :caught))
    expect played.tumbler.drum.turned == before.turned + before.speed * tick_seconds
    expect (played.tumbler.drum.speed > before.speed) == [10, 20, 30, 40, 50].has(made)

    stage = [0, 10, 20, 30, 40, 50].count(pairs => made >= pairs)
    expect played.paired.size == made and played.stage()?.number() == stage
    expect in_play(played).size == 2 * (stage + 2)
    looks = in_play(played).map(id => (played.pattern(id).ground, played.pattern(id).motif))
    expect Set.of(looks).size == stage + 2
  }

  expect catches[..10].sum(caught => caught.points) == 4250 and catches[10].points == 700
  expect catches.map(caught => caught.seconds)
    == [5, 4, 3, 2, 1, 0].flat_map(seconds => List.filled(10, seconds))

  // No shift can be longer than this one, and the time that's left is worth nothing.
  ended = run_out(played)
  expect ended.tumbler.drum.ticks_turning == 210 * ticks_per_second and ended.score() == 100_500
}

fn run_out(take played: Game) -> Game {
  while not played.is_over() { _ = played.tick() }
  played
}

test "a perfect shift ends after 210 seconds, even with a toss in flight or a wait behind it" {
  set_time_limit(120s)
  var played = started(:shift, 13)
  has_waited = each(false, true)
  while has_waited and played.seconds_left() > 1 { _ = played.tick() }
  line_up(edit played, :caught)
  expect (played.seconds_left() == 0) == has_waited
  _ = played.tick()
  make_catches(edit played, 49)
  expect played.tally.catches == 50 and played.tally.clumps == 0

  while played.tumbler.drum.ticks_turning < 210 * ticks_per_second - 1 { _ = played.tick() }
  expect played.seconds_left() == 1 and played.toss(high_lob)
  _ = played.tick()
  expect played.phase == :timed_out and played.seconds_left() == 0
  expect played.tumbler.in_flight is not none and played.stars() == 3
}

test "a shift earns a star at 10, 25 and 40 pairs, once its timer has run out" {
  set_time_limit(120s)
  (made, stars) = each((0, 0), (9, 0), (10, 1), (24, 1), (25, 2), (39, 2), (40, 3))
  var played = started(:shift, 1)
  make_catches(edit played, made)
  expect played.stars() == 0
  ended = run_out(played)
  expect ended.paired.size == made and ended.stars() == stars
}

test "a shift is recorded only once it's over, and a tie isn't a new best" {
  var saved = Records {}
  var played = started(:shift, 1)
  make_catches(edit played, 10)
  expect not saved.add_game(played) and saved == Records {}
  expect saved.add_game(run_out(played)) and saved.best(:shift) == Best { score: 4250, stars: 1 }
  expect not saved.add_game(run_out(played))
}

test "aiming earns three stars in some of twenty shifts, and pressing Space blindly does in none" {
  set_time_limit(120s)
  expect any_of_twenty_earns_three_stars((edit played) => aim_at_falling_socks(edit played))
  for how in [Aim {}, Aim { angle: 60.0, strength: 0.4 }] {
    expect not any_of_twenty_earns_three_stars(
      (edit played) => press_space_blindly(edit played, how)
    )
  }
}

fn any_of_twenty_earns_three_stars(take_turn: fn(edit Game)) -> Bool {
  for seed in 0..20 {
    var played = started(:shift, seed)
    while not played.is_over() {
      take_turn(edit played)
      _ = played.tick()
    }

    if played.stars() == 3 { return true }
  }

  false
}
