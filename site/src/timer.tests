// Lets a test skip to the end of a game.
pub fn set_ticks_left(edit timer: Timer, ticks: Int) { timer.ticks_left = ticks }

const at_rest = Progress { is_all_paired: false, is_toss_in_flight: false, seconds_won: 0 }
const in_flight = Progress { ..at_rest, is_toss_in_flight: true }

// Returns how many ticks it takes to time out.
fn Timer.run_out(edit self, progress: Progress) -> Int {
  while @tick(progress) == :running {}
  @ticks_played
}

test "a timer runs out at 0:00, or a second later with a toss in flight, but never past its limit" {
  (progress, limit_seconds, ticks) = each<(Progress, Int?, Int)>(
    (at_rest, 9, 240),
    (in_flight, none, 360),
    (in_flight, 2, 240),
    (at_rest, 1, 120),
  )
  var timer = Timer(2, limit_seconds)
  expect timer.run_out(progress) == ticks and timer.seconds_left() == 0
}

test "the winning tick takes no time" {
  var timer = Timer(2, none)
  expect timer.tick(Progress { ..at_rest, is_all_paired: true }) == :won and timer.ticks_left == 240
}
