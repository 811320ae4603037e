// A load or a shift being played against the dryer's timer.
import ./aim { Aim }
import ./cloth { tick_seconds, ticks_per_second }
import ./drum { Drum }
import ./job { Job }
import ./laundry { Laundry, partner }
import ./pairs
import ./pattern { Pattern }
import ./rules
import ./scoring { Highlight, Tosses }
import ./shift { Stage }
import ./tally { Goal, Tally }
import ./time_rules
import ./timer { Phase, Progress, Timer }
import ./tumbler { Tumbler, ends_flight_fairly, is_new, moves_only, only_adds_pairs }

pub const fishing_seconds = 3

pub type Game {
  pub readonly job: Job,
  pub readonly tumbler: Tumbler,
  pub readonly timer: Timer,
  pub readonly phase: Phase = :ready,
  pub readonly tally: Tally = Tally {},
  // The first sock of each pair that has left, in the order that they went.
  pub readonly paired: List<Int> = [],
  // The socks that the player has tossed in this game, wherever they are now.
  pub readonly tossed: Set<Int> = Set(),
  seed: Int,
  picked: Int? = none,
}
  // THE SOCKS
  // A load has its own drum and socks, and a shift has its stage's.
  claim match @job {
    :load(load) => @tumbler.drum.paddles == load.paddles
      and identical(@tumbler.drum.speed, load.speed)
      and @tumbler.laundry.socks.size == 2 * load.pairs
    :shift => @tumbler.drum.paddles == shift.paddles
      and identical(@tumbler.drum.speed, Stage.after(@paired.size).speed())
      and @tumbler.laundry.socks.size == 2 * (@paired.size + Stage.after(@paired.size).pairs)
      and shift.has_no_lookalikes(@tumbler.laundry)
  }
  // A load's socks are the ones that were dealt.
  claim if @job is :load(load) {
    every id, sock in @tumbler.laundry.socks { sock.pattern == load.deal(@seed).socks[id].pattern }
  }
  // The clothesline has each pair that has left, once, and nothing else.
  claim pairs.are_those_that_left(@paired, @tumbler.laundry)
  // Until the start, each sock is where it was dealt, so there's no pair in the drum to leave.
  claim if @phase == :ready {
    @tumbler.in_flight is none
      and @tossed.is_empty()
      and @tally == Tally {}
      and every id, sock in @tumbler.laundry.socks { sock.place == @job.starting_place(id) }
  }
  // Each sock in the drum was tossed there, or dealt there.
  claim every id, sock in @tumbler.laundry.socks {
    sock.place != :drum or @tossed.has(id) or @job.starting_place(id) == :drum
  }
  // The sock in hand can always be tossed.
  claim if @picked is some(id) { @tumbler.laundry.is_in(id, :basket) }
  // These cover all that the page can do to a game, including a method that's added later.
  claim every pub method {
    rules.leave_only_in_pairs(old @tumbler.laundry, @tumbler.laundry, @tumbler.cloths)
      and rules.join_only_by_meeting(old @tumbler.laundry, @tumbler.laundry, @tumbler.cloths)
  }
  claim every pub method { @job == old @job and @paired.starts_with(old @paired) }
  // Only a tick sends a sock out, and nothing brings one back.
  claim every pub method except [tick] {
    every id: Int {
      @tumbler.laundry.is_in(id, :vented) == old @tumbler.laundry.is_in(id, :vented)
    }
  }
  // Nothing else moves a sock at all.
  claim every pub method except [tick, toss, fish_out, start] { identical(@tumbler, old @tumbler) }
  // No clump comes apart, except when the socks are laid out afresh for the start.
  claim every pub method except [start] { rules.stay_stuck(old @tumbler.laundry, @tumbler.laundry) }

  // THE SCORE, AND THE BLAME FOR CLUMPS
  // Catches are of pairs that left.
  claim 0 <= @tally.streak <= @tally.longest_streak <= @tally.catches <= @paired.size
    and @tally.clumps >= 0
  // A sock that has yet to arrive doesn't count as tossed.
  claim every id in @tossed { 0 <= id < @tumbler.laundry.socks.size }
  // A player who has tossed nothing is blamed for nothing.
  claim if @tossed.is_empty() { @tally.clumps == 0 }
  // No clump of the player's has gone uncounted.
  claim if @tally.clumps == 0 {
    every id in @tossed { rules.is_alone(@tumbler.laundry, id) }
  }
  // Only a toss makes a sock the player's, and it stays theirs.
  claim every pub method except [toss] {
    every id: Int { @tossed.has(id) == old @tossed.has(id) }
  }
  // Only a tick scores.
  claim every pub method except [tick] { @tally == old @tally and @paired == old @paired }

  // THE TIMER, AND THE END OF THE GAME
  // The timer holds still until the start, and then counts each tick for which the drum turns.
  claim if @phase == :ready {
    @timer.ticks_left == @job.seconds() * ticks_per_second and @timer.all_ticks_waited == 0
  }
  claim @phase is :ready | :won or @timer.ticks_played == @tumbler.drum.ticks_turning
  // Nobody wins with a sock left over, and everybody wins with none. A shift always has some.
  claim (@phase == :won) == every sock in @tumbler.laundry.socks { sock.place == :vented }
  claim @job != :shift or @phase != :won
  // A game times out only at 0:00, and is won at 0:00 only in a wait.
  claim @phase != :timed_out or @timer.ticks_left == 0
  claim @phase != :won or @timer.ticks_left > 0 or @timer.ticks_waited > 0
  // Play goes on at 0:00 only for a sock that's in flight, and never for more than a second.
  claim if @is_waiting() {
    @tumbler.in_flight is not none and @timer.ticks_waited < ticks_per_second
  }
  // So a load is over within a second of the time that the board gives it.
  claim if @job is :load(load) and @phase is :running | :timed_out {
    @timer.ticks_played + @timer.ticks_left <= load.seconds * ticks_per_second + @timer.ticks_waited
  }
  // Waits aside, a shift's time, spent and left, is never more than its pairs could have won.
  claim if @job == :shift and @phase != :ready {
    @timer.ticks_played - @timer.all_ticks_waited + @timer.ticks_left
      <= shift.most_seconds(@paired.size) * ticks_per_second
  }
  // Even with its waits, it's over by 210 seconds. A load needs no such limit.
  claim @timer.limit_ticks == if @job == :shift { some(210 * ticks_per_second) } else { none }
  claim if @job == :shift and @phase != :ready {
    @timer.ticks_played + Int(@phase == :running) <= 210 * ticks_per_second
  }
  // Only ticks and fishing take time.
  claim every pub method except [tick, fish_out] { @timer.ticks_left == old @timer.ticks_left }
  // Only a tick moves a wait on, and nothing is tossed or fished out during one.
  claim every pub method except [tick] {
    @timer.ticks_waited == old @timer.ticks_waited
      and @timer.all_ticks_waited == old @timer.all_ticks_waited
      and (not old @is_waiting() or (@is_waiting() and identical(@tumbler, old @tumbler)))
  }
  // A result is final.
  claim every pub method {
    if old @phase is :won | :timed_out {
      @phase == old @phase and @timer == old @timer and @tally == old @tally
    }
  }

// The count above the clothesline is of the pairs that have left, and it's full just on a win.
pub proof fn pair_count_is_true(game: Game) {
  claim 2 * game.paired.size == game.tumbler.laundry.socks.count(sock => sock.place == :vented)
  claim if game.job is :load(load) { (game.paired.size == load.pairs) == (game.phase == :won) }

  pairs.are_half_the_socks(game.paired, game.tumbler.laundry)
}

// A shift always has its stage's number of pairs in play, and each sock in play matches just one
// other.
pub proof fn a_shift_stays_stocked(game: Game) {
  require game.job == :shift

  spec socks = game.tumbler.laundry.socks
  claim socks.count(sock => sock.place != :vented) == 2 * min(3 + game.paired.size / 10, 8)
  claim every a, one in socks {
    every b, other in socks {
      if one.place != :vented {
        (b != a and other.place != :vented and other.pattern == one.pattern) == (b == partner(a))
      }
    }
  }

  pair_count_is_true(game)
}

pub fn Game.new(job: Job, seed: Int) -> Game {
  claim result.job == job and result.phase == :ready
  claim every sock in result.tumbler.cloths { sock.ticks_aloft == 0 }

  Game { job, seed, tumbler: job.lay_out(seed), timer: Timer(job.seconds(), job.limit_seconds()) }
}

// This lays the socks out afresh, in case some have clumped while the player was reading.
pub fn Game.start(edit self) {
  claim if old @phase == :ready {
    @phase == :running and every sock in @tumbler.cloths { sock.ticks_aloft == 0 }
  } else {
    identical(self, old self)
  }

  claim @job == :shift or rules.stay_put_or_leave(old @tumbler.laundry, @tumbler.laundry)
  claim @picked == old @picked

  if @phase == :ready {
    self = Game { ..Game(@job, @seed), phase: :running, picked: @picked }
  }
}

pub fn Game.is_over(self) -> Bool { @phase is :won | :timed_out }
pub fn Game.is_waiting(self) -> Bool { @phase == :running and @timer.ticks_left == 0 }
pub fn Game.seconds_left(self) -> Int { @timer.seconds_left() }
pub fn Game.basket(self) -> List<Int> { @tumbler.laundry.ids_in(:basket) }
pub fn Game.pattern(self, id: Int) -> Pattern { @tumbler.laundry.socks[id].pattern }

// A load has no stages.
pub fn Game.stage(self) -> Stage? {
  claim (result is none) == (@job != :shift)
  claim if result is some(stage) { stage.number() == min(1 + @paired.size / 10, 6) }

  if @job == :shift { Stage.after(@paired.size) } else { none }
}

pub fn Game.time_bonus(self) -> Int {
  if @phase == :won { @seconds_left() * tally.points_per_spare_second } else { 0 }
}

pub fn Game.score(self) -> Int {
  spec spare_seconds = if @phase == :won { @timer.ticks_left.ceil_div(ticks_per_second) } else { 0 }
  claim result == @tally.points + spare_seconds * tally.points_per_spare_second

  @tally.points + @time_bonus()
}

pub fn Game.goals_met(self) -> List<Goal> {
  spec is_finished = every sock in @tumbler.laundry.socks { sock.place == :vented }
  claim result.has(:finish) == is_finished
  claim result.has(:catch_half) == (is_finished and 2 * @tally.catches >= @paired.size)
  claim result.has(:stay_tidy) == (is_finished and @tally.clumps == 0)
  claim result.all_distinct(goal => goal)

  if @phase == :won { @tally.goals_met(@paired.size) } else { [] }
}

// A load has a result only if it's won, and a shift only once it's over.
pub fn Game.has_result(self) -> Bool {
  @phase == if @job == :shift { :timed_out } else { :won }
}

pub fn Game.stars(self) -> Int {
  spec made = @paired.size
  claim result == match @job {
    :load(_) => @goals_met().size
    :shift => if @phase == :timed_out {
      Int(made >= 10) + Int(made >= 25) + Int(made >= 40)
    } else {
      0
    }
  }

  if not @has_result() { return 0 }
  match @job {
    :load(_) => @goals_met().size
    :shift => shift.star_pairs.count(needed => @paired.size >= needed)
  }
}

// The sock to toss next. Unless the player has picked one, it's one whose partner is in the drum.
pub fn Game.in_hand(self) -> Int? {
  claim if result is some(id) { @basket().has(id) } else { @basket().is_empty() }
  claim @picked is none or result == @picked

  if @picked is not none { return @picked }
  basket = @basket()
  useful = basket.first_where(id => @tumbler.laundry.is_in(partner(id), :drum))
  if useful is none { basket.first() } else { useful }
}

pub fn Game.pick(edit self, id: Int) {
  claim identical(self, Game { ..old self, picked: @picked })
  claim @picked == if @tumbler.laundry.is_in(id, :basket) { id } else { old @picked }

  if @tumbler.laundry.is_in(id, :basket) { @picked = id }
}

// Picks the sock that's this many places along in the basket, and goes round at the ends.
pub fn Game.pick_along(edit self, places: Int) {
  basket = @basket()
  current = basket.find_where(id => @in_hand() == id) else return
  @pick(basket[(current + places).floor_mod(basket.size)])
}

pub fn Game.can_toss(self) -> Bool {
  @phase == :running and @tumbler.in_flight is none and @in_hand() is not none
}

// Returns false if there's nothing to toss just now.
pub fn Game.toss(edit self, how: Aim) -> Bool {
  claim result == old @can_toss()
  claim if result {
    old @in_hand() is some(id)
      and @tumbler.in_flight == id
      and @tumbler.cloths[id].is_airborne()
      and moves_only(old @tumbler, @tumbler, [id], :drum)
      and every other: Int {
        @tossed.has(other) == (other == id or old @tossed.has(other))
      }
  } else {
    identical(self, old self)
  }

  id = @in_hand() else return false
  if @phase != :running or not @tumbler.toss(id, how) { return false }
  @tossed.add(id)
  @picked = none
  true
}

pub fn Game.has_time_to_fish(self) -> Bool { @seconds_left() > fishing_seconds }

pub fn Game.can_fish(self) -> Bool {
  @phase == :running
    and @tumbler.in_flight is none
    and @has_time_to_fish()
    and not @tumbler.worst_snag().is_empty()
}

// Returns the socks that went back in the basket. It costs no time if there were none.
pub fn Game.fish_out(edit self) -> List<Int> {
  claim result.is_empty() == not old @can_fish()
  claim if result.is_empty() {
    identical(self, old self)
  } else {
    result == old @tumbler.worst_snag()
  }

  claim moves_only(old @tumbler, @tumbler, result, :basket)

  // It costs its three seconds, but never the last of the time.
  claim result.is_empty()
    or @timer.ticks_left == old @timer.ticks_left - fishing_seconds * ticks_per_second
  claim @phase == old @phase

  if not @can_fish() { return [] }
  @timer.spend(fishing_seconds)
  @tumbler.fish_out()
}

pub fn Game.tick(edit self) -> List<Highlight> {
  claim rules.stay_put_or_leave(old @tumbler.laundry, @tumbler.laundry)
  claim if old @phase == :timed_out {
    identical(self, old self)
  } else {
    rules.leave_on_meeting(@tumbler.laundry, @tumbler.cloths)
      and rules.clump_on_meeting(@tumbler.laundry, @tumbler.cloths)
      and rules.count_time_aloft(old @tumbler.laundry, old @tumbler.cloths, @tumbler.cloths, Drum {
        ..@tumbler.drum,
        speed: old @tumbler.drum.speed,
      })
      and ends_flight_fairly(old @tumbler, @tumbler)
  }

  // A new pair has one sock in the drum, by itself and not airborne, and one in the basket.
  claim every id in old @tumbler.cloths.size..@tumbler.cloths.size { is_new(@tumbler, id) }
  claim @picked == old @picked

  // A change of speed never makes the paddles jump.
  claim old @phase == :timed_out
    or identical(
      @tumbler.drum.turned,
      old @tumbler.drum.turned + old @tumbler.drum.speed * tick_seconds,
    )

  // The tally goes by the socks that really left or stuck, and only while the timer runs.
  claim if old @phase == :running {
    scoring.is_fair(
      old @tally,
      @tally,
      @paired.size - old @paired.size,
      scoring.is_caught(old @tumbler.in_flight, old @tumbler.laundry, @tumbler.laundry),
      rules.is_players_clump(@tossed, old @tumbler.laundry, @tumbler.laundry),
    )
  } else {
    @tally == old @tally
  }

  claim result.sum(highlight => highlight.points) == @tally.points - old @tally.points
  claim result.sum(highlight => highlight.seconds) == time_rules.seconds_won(old self, self)

  // The timer keeps in step with play, and the game ends when it should.
  claim time_rules.counts_down(old self, self)
  claim time_rules.counts_the_wait(old self, self)
  claim time_rules.ends_on_time(old self, self)
  claim time_rules.honors_a_late_catch(old self, self)
  claim time_rules.takes_no_time_for_the_dryer(old self, self)
  claim @tumbler.drum.ticks_turning
    == old @tumbler.drum.ticks_turning + Int(old @phase != :timed_out)
  claim (@phase == :ready) == (old @phase == :ready)

  if @phase == :timed_out { return [] }
  tosses = Tosses { in_flight: @tumbler.in_flight, so_far: @tossed }
  (stage, is_waiting) = (@stage(), @is_waiting())
  met = @tumbler.tick()
  if @phase != :running { return [] }

  proof pairs.follow_the_meetings(@paired, met, old @tumbler.laundry, @tumbler.laundry)
  pairs.hang_up(edit @paired, met)

  proof scoring.follows_the_meetings(met, tosses, old @tumbler.laundry, @tumbler.laundry)
  highlights = scoring.record(
    edit @tally,
    met,
    tosses,
    @tumbler.laundry,
    @tumbler.cloths,
    stage: stage,
    is_waiting: is_waiting,
  )

  if @job == :shift {
    spec emptier = @tumbler
    shift.restock(edit @tumbler, @paired.size, @seed)
    proof arrivals_break_no_rule(old @tumbler, emptier, @tumbler, @tossed)
    proof pairs.are_half_the_socks(@paired, @tumbler.laundry)
    prove @tumbler.laundry.socks.count(sock => sock.place == :vented) < @tumbler.laundry.socks.size
  }

  proof unblamed_socks_stay_alone(@tossed, old @tumbler.laundry, @tumbler.laundry)
  @phase = @timer.tick(Progress {
    is_all_paired: @tumbler.laundry.socks.all(sock => sock.place == :vented),
    is_toss_in_flight: @tumbler.in_flight is not none,
    seconds_won: highlights.sum(highlight => highlight.seconds),
  })

  highlights
}

// What the rules say of a tick is the same, whether it's judged before its arrivals or after them.
proof fn arrivals_break_no_rule(
  before: Tumbler,
  emptier: Tumbler,
  after: Tumbler,
  tossed: Set<Int>,
) {
  require only_adds_pairs(emptier, after), emptier.cloths.size == before.cloths.size
  require rules.leave_only_in_pairs(before.laundry, emptier.laundry, emptier.cloths)
  require rules.join_only_by_meeting(before.laundry, emptier.laundry, emptier.cloths)
  require rules.stay_put_or_leave(before.laundry, emptier.laundry)
  require rules.stay_stuck(before.laundry, emptier.laundry)
  require rules.leave_on_meeting(emptier.laundry, emptier.cloths)
  require rules.clump_on_meeting(emptier.laundry, emptier.cloths)
  require rules.count_time_aloft(before.laundry, before.cloths, emptier.cloths, emptier.drum)
  require ends_flight_fairly(before, emptier)
  claim rules.leave_only_in_pairs(before.laundry, after.laundry, after.cloths)
  claim rules.join_only_by_meeting(before.laundry, after.laundry, after.cloths)
  claim rules.stay_put_or_leave(before.laundry, after.laundry)
  claim rules.stay_stuck(before.laundry, after.laundry)
  claim rules.leave_on_meeting(after.laundry, after.cloths)
  claim rules.clump_on_meeting(after.laundry, after.cloths)
  claim rules.count_time_aloft(before.laundry, before.cloths, after.cloths, emptier.drum)
  claim ends_flight_fairly(before, after)
  claim scoring.is_caught(before.in_flight, before.laundry, after.laundry)
    == scoring.is_caught(before.in_flight, before.laundry, emptier.laundry)
  claim rules.is_players_clump(tossed, before.laundry, after.laundry)
    == rules.is_players_clump(tossed, before.laundry, emptier.laundry)
}

// If no clump is counted against the player, each tossed sock that was by itself still is.
proof fn unblamed_socks_stay_alone(tossed: Set<Int>, before: Laundry, after: Laundry) {
  claim rules.is_players_clump(tossed, before, after)
    or every id in tossed { not rules.is_alone(before, id) or rules.is_alone(after, id) }
}
