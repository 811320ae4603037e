// The dryer's timer. `Timer.tick` is the one place where a game ends.
import ./cloth { ticks_per_second }

// A sock that's in flight at 0:00 has this long to come down.
const longest_wait_ticks = ticks_per_second

// Until it's started, the drum turns just for show. A game is still running while it waits for the
// last toss, and the drum stops once it has timed out.
pub type Phase = ready | running | won | timed_out

pub type Timer {
  pub readonly ticks_left: Int,
  // How long play has lasted, waits included, and the limit on that, if there is one.
  pub readonly ticks_played: Int = 0,
  pub readonly limit_ticks: Int?,
  // How long the timer has stood at 0:00, this time and in the whole game.
  pub readonly ticks_waited: Int = 0,
  pub readonly all_ticks_waited: Int = 0,
}
  claim @ticks_left >= 0
  claim 0 <= @ticks_waited <= min(ticks_per_second, @all_ticks_waited)
  claim @ticks_left == 0 or @ticks_waited == 0

pub fn Timer.new(seconds: Size, limit_seconds: Int?) -> Timer {
  Timer {
    ticks_left: seconds * ticks_per_second,
    limit_ticks: limit_seconds.map(limit => limit * ticks_per_second),
  }
}

pub fn Timer.seconds_left(self) -> Int { @ticks_left.ceil_div(ticks_per_second) }

// Takes time off, but never the last of it.
pub fn Timer.spend(edit self, seconds: Size) {
  proved require seconds < @seconds_left()

  @ticks_left -= seconds * ticks_per_second
}

// What the socks have done by the end of a tick. `seconds_won` is negative if they've cost time.
pub data Progress { is_all_paired: Bool, is_toss_in_flight: Bool, seconds_won: Int }

// Counts one tick of play, and says whether the game goes on.
pub fn Timer.tick(edit self, progress: Progress) -> Phase {
  proved require @ticks_waited < longest_wait_ticks
  spec waited = Int(old @ticks_left == 0)
  spec is_at_limit = old @ticks_played + 1 == old @limit_ticks
  claim @ticks_played == old @ticks_played + 1 and @limit_ticks == old @limit_ticks
  claim @all_ticks_waited == old @all_ticks_waited + waited
  claim @ticks_waited == if @ticks_left > 0 { 0 } else { old @ticks_waited + waited }
  claim if progress.is_all_paired {
    result == :won and @ticks_left == old @ticks_left
  } else if is_at_limit {
    result == :timed_out and @ticks_left == 0
  } else {
    may_go_on = @ticks_left > 0 or (progress.is_toss_in_flight and @ticks_waited < ticks_per_second)
    result == (if may_go_on { Phase.running } else { Phase.timed_out })
      and @ticks_left
        == max(0, old @ticks_left - 1 + waited + progress.seconds_won * ticks_per_second)
  }

  is_waiting = @ticks_left == 0
  @ticks_played += 1
  @ticks_waited += Int(is_waiting)
  @all_ticks_waited += Int(is_waiting)

  // The winning tick is free.
  if progress.is_all_paired { return :won }

  // The limit cuts short any wait, and drops any time that's left.
  if @ticks_played == @limit_ticks {
    @ticks_left = 0
    return :timed_out
  }

  // A catch adds its seconds before the timer can run out.
  @ticks_left = max(@ticks_left + progress.seconds_won * ticks_per_second - Int(not is_waiting), 0)
  if @ticks_left > 0 {
    @ticks_waited = 0
    return :running
  }

  // At 0:00, play goes on only for the last toss.
  if progress.is_toss_in_flight and @ticks_waited < longest_wait_ticks { return :running }
  :timed_out
}
