// A line that tells the player what to try next.
import ./game { Game }
import ./laundry { partner }
import ./rules

// `tosses` and `fishes` say what the words suggest.
pub table Advice | tosses: Bool | fishes: Bool | wording: Str {
  won            | false        | false        | "Not an odd sock in the house."
  stopped        | false        | false        | "The dryer has stopped."
  waiting        | false        | false        | "The last toss is still in the air."
  hit_or_fish    | true         | true         | "A clump! Hit it with a partner as it falls, or fish it out."
  hit_clump      | true         | false        | "A clump! Hit it with a partner as it falls."
  fish_clump     | false        | true         | "A clump! The basket is empty, so fish it out."
  too_late       | false        | false        | "Nothing left in the basket, and time is nearly up."
  fish_a_miss    | false        | true         | "Nothing left to toss. If you missed, fish a sock back out."
  start_pair     | true         | false        | "Both of these are in the basket. Land this one in a clear spot."
  wool           | true         | false        | "Wool is heavy. Its partner will drop halfway up."
  cotton         | true         | false        | "Cotton rides a paddle. Its partner will drop at the upper left."
  nylon          | true         | false        | "Nylon rides the wall. Its partner will float down from the top."
}

pub fn advice_for(played: Game) -> Advice {
  spec is_running = played.phase == :running
  spec is_waiting = is_running and played.seconds_left() == 0
  spec has_clump = rules.has_stuck_socks(played.tumbler.laundry)
  claim (result == :waiting) == is_waiting
  claim (result == :stopped) == (played.phase == :timed_out)
  claim result.tosses == not (played.is_over() or is_waiting or played.basket().is_empty())
  claim result.fishes
    == (is_running and played.seconds_left() > 3 and (has_clump or played.basket().is_empty()))

  // Once the last sock has come down, a player who does as it says isn't refused.
  claim if is_running and played.tumbler.in_flight is none {
    (not result.tosses or played.can_toss()) and (not result.fishes or played.can_fish())
  }

  laundry = played.tumbler.laundry
  if played.phase == :won { return :won }
  if played.phase == :timed_out { return :stopped }
  if played.is_waiting() { return :waiting }

  shows_clump = played.phase == :running and laundry.has_stuck_clump()
  id = played.in_hand() else {
    if not played.has_time_to_fish() { return :too_late }
    return if shows_clump { :fish_clump } else { :fish_a_miss }
  }

  if shows_clump {
    return if played.has_time_to_fish() { :hit_or_fish } else { :hit_clump }
  }

  if not laundry.is_in(partner(id), :drum) { return :start_pair }
  match played.pattern(id).fabric {
    :wool => :wool
    :cotton => :cotton
    :nylon => :nylon
  }
}
