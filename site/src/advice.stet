// A line that tells the player what to try next.
import ./game { Game }
import ./laundry { partner }

pub fn advice_for(played: Game) -> Text {
  load = played.tumbler.laundry
  if played.phase == :won { return "Not an odd sock in the house." }
  if played.phase == :timed_out { return "The dryer has stopped." }
  if played.phase == :running and load.clumps().any(clump => clump.size > 1) {
    return "A clump! Hit it with a partner as it falls, or fish it out."
  }

  id = played.in_hand() else return "Nothing left to toss. If you missed, fish a sock back out."
  if not load.is_in(partner(id), :drum) {
    return "Both of these are in the basket. Land this one in a clear spot."
  }

  match played.pattern(id).fabric {
    :wool => "Wool is heavy. Its partner will drop halfway up."
    :cotton => "Cotton rides a paddle. Its partner will drop at the upper left."
    :nylon => "Nylon rides the wall. Its partner will float down from the top."
  }
}
