// What `Game.tick` claims about time. Each rule compares the game before a tick with the game after
// it. They don't call `Timer.tick`, so a slip there can't change them.
import ./cloth { ticks_per_second }
import ./game { Game }
import ./rules
import ./scoring
import ./shift { Stage }

pub spec fn seconds_won(before: Game, after: Game) -> Int {
  scoring.seconds_won(before.stage(), before.is_waiting(), before.tally, after.tally)
}

spec fn is_at_limit(played: Game) -> Bool {
  played.job == :shift
    and played.phase != :ready
    and played.timer.ticks_played == 210 * ticks_per_second
}

// A shift that has had a wait can reach its limit with time still on the timer, and then loses it.
spec fn is_cut_short(played: Game) -> Bool {
  is_at_limit(played) and played.timer.all_ticks_waited > 0
}

// The timer runs from the start until the end, and the winning tick is free. In a shift, a catch
// adds its seconds before the timer can run out.
pub spec fn counts_down(before: Game, after: Game) -> Bool {
  spent = Int(before.phase == :running and before.timer.ticks_left > 0 and after.phase != :won)
  won = seconds_won(before, after) * ticks_per_second
  is_cut_short(after) or after.timer.ticks_left == max(0, before.timer.ticks_left - spent + won)
}

// Each tick of a wait is counted, and a later wait has a whole second of its own.
pub spec fn counts_the_wait(before: Game, after: Game) -> Bool {
  (was, now, waited) = (before.timer, after.timer, Int(before.is_waiting()))
  now.ticks_waited == (if now.ticks_left > 0 { 0 } else { was.ticks_waited + waited })
    and now.all_ticks_waited == was.all_ticks_waited + waited
}

// At 0:00 a game ends at once, unless a tossed sock is in flight and has yet to have its second.
pub spec fn ends_on_time(before: Game, after: Game) -> Bool {
  is_owed_time = after.tumbler.in_flight is not none and after.timer.ticks_waited < ticks_per_second
  is_due = is_at_limit(after) or (after.timer.ticks_left == 0 and not is_owed_time)
  before.phase != :running or after.phase == :won or (after.phase == :timed_out) == is_due
}

// No clump can rob the player of a late catch's seconds. In the last stage, a catch has none.
pub spec fn honors_a_late_catch(before: Game, after: Game) -> Bool {
  is_late_catch =
    before.is_waiting() and after.job == :shift and after.tally.catches > before.tally.catches
  not is_late_catch
    or is_at_limit(after)
    or before.stage() == Stage.sixth
    or after.timer.ticks_left >= ticks_per_second
}

// Nothing that the dryer does by itself costs the player time.
pub spec fn takes_no_time_for_the_dryer(before: Game, after: Game) -> Bool {
  after.timer.ticks_left >= before.timer.ticks_left - 1
    or is_cut_short(after)
    or rules.is_players_clump(after.tossed, before.tumbler.laundry, after.tumbler.laundry)
}
