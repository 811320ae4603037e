// Turns a tick's meetings into points, and in a shift into seconds.
import ./cling
import ./cloth { Cloth }
import ./laundry { Laundry }
import ./meetings { Meeting }
import ./rules
import ./shift { Stage }
import ./tally { Feat, Tally, catch_points, streak_points, tumble_points }
import ./vector { Vector }

// Something to show and to sound. `seconds` is what it adds to the timer.
pub data Highlight { feat: Feat, points: Int, seconds: Int = 0, socks: List<Int>, position: Vector }

// What a tick does to the tally, if this many pairs leave in it. At most one of them is a catch,
// and it's scored before any clump of the player's ends the streak.
pub spec fn is_fair(
  before: Tally,
  after: Tally,
  pairs: Int,
  is_catch: Bool,
  is_players_clump: Bool,
) -> Bool {
  catches = Int(is_catch)
  earned =
    catches * (catch_points + streak_points * before.streak) + (pairs - catches) * tumble_points
  pairs >= catches
    and after.points == before.points + earned
    and after.catches == before.catches + catches
    and after.streak == (if is_players_clump { 0 } else { before.streak + catches })
    and after.longest_streak
      == (if is_catch {
        max(before.longest_streak, before.streak + 1)
      } else {
        before.longest_streak
      })
    and (if is_players_clump {
      after.clumps > before.clumps
    } else {
      after.clumps == before.clumps
    })
}

// The seconds that a tick wins or loses, which in a load is none. It has one catch at most.
// While the game waits for the last toss, there's no time to lose.
pub spec fn seconds_won(stage: Stage?, is_waiting: Bool, before: Tally, after: Tally) -> Int {
  current = stage else return 0
  won = if after.catches > before.catches { 6 - current.number() } else { 0 }
  if is_waiting { won } else { won - 2 * (after.clumps - before.clumps) }
}

pub spec fn is_caught(in_flight: Int?, before: Laundry, after: Laundry) -> Bool {
  in_flight is some(id) and rules.has_left(before, after, id)
}

// The player's part in a tick: the sock that was in flight as it began, and all that they've
// tossed.
pub data Tosses { in_flight: Int?, so_far: Set<Int> }

// `laundry` is as the meetings left it.
pub fn record(
  edit tally: Tally,
  met: [Meeting],
  tosses: Tosses,
  laundry: Laundry,
  cloths: [Cloth],
  stage: Stage? = none,
  is_waiting: Bool = false,
) -> List<Highlight> {
  proved require rules.has_matches_first(met), has_one_catch_at_most(met, tosses, laundry)
  claim is_fair_for(met, tosses, laundry, old tally, tally)

  // There's a highlight for each meeting, and the points and seconds that they show are the ones
  // scored.
  claim result.size == met.size
  claim every at, meeting in met {
    result[at].socks == [meeting.a, meeting.b]
      and result[at].feat == feat_of(meeting, tosses, laundry)
  }

  claim result.sum(highlight => highlight.points) == tally.points - old tally.points
  claim result.sum(highlight => highlight.seconds)
    == seconds_won(stage, is_waiting, old tally, tally)

  var highlights = List<Highlight>()
  for meeting in met {
    feat = feat_of(meeting, tosses, laundry)
    socks: List<Int> = [meeting.a, meeting.b]
    position = cling.center_of(socks, cloths)
    seconds = if stage is some(current) { current.seconds_for(feat, is_waiting) } else { 0 }
    highlights.push(Highlight { feat, points: tally.record(feat), seconds, socks, position })
  }

  highlights
}

fn feat_of(meeting: Meeting, tosses: Tosses, laundry: Laundry) -> Feat {
  match meeting.outcome {
    :matched => if tosses.in_flight is some(id) and meeting.involves(id) {
      :caught
    } else {
      :tumbled
    }
    :clumped => if laundry.clump_holds_any(meeting.a, tosses.so_far) {
      :player_clumped
    } else {
      :dryer_clumped
    }
  }
}

spec fn has_feat(met: [Meeting], tosses: Tosses, laundry: Laundry, feat: Feat) -> Bool {
  any meeting in met { feat_of(meeting, tosses, laundry) == feat }
}

spec fn has_one_catch_at_most(met: [Meeting], tosses: Tosses, laundry: Laundry) -> Bool {
  every at, meeting in met {
    feat_of(meeting, tosses, laundry) != :caught
      or not has_feat(met[..at], tosses, laundry, :caught)
  }
}

spec fn is_fair_for(
  met: [Meeting],
  tosses: Tosses,
  laundry: Laundry,
  before: Tally,
  after: Tally,
) -> Bool {
  pairs = met.count(meeting => meeting.outcome == :matched)
  is_catch = has_feat(met, tosses, laundry, :caught)
  is_fair(before, after, pairs, is_catch, has_feat(met, tosses, laundry, :player_clumped))
}

// A true list has a catch, or a clump of the player's, just when the socks themselves show one.
pub proof fn follows_the_meetings(met: [Meeting], tosses: Tosses, before: Laundry, after: Laundry) {
  require rules.stay_put_or_leave(before, after), rules.stay_stuck(before, after)
  require rules.tells_what_happened(met, before, after), after.socks.size == before.socks.size
  claim has_one_catch_at_most(met, tosses, after)
  claim has_feat(met, tosses, after, :caught) == is_caught(tosses.in_flight, before, after)
  claim has_feat(met, tosses, after, :player_clumped)
    == rules.is_players_clump(tosses.so_far, before, after)

  // With no such clumping on the list, nothing has joined a clump that now holds a tossed sock.
  if not has_feat(met, tosses, after, :player_clumped) {
    prove every a in 0..after.socks.size {
      not after.clump_holds_any(a, tosses.so_far)
        or rules.splits_no_clump(before.clump_of(a), after)
    } by {
      if after.clump_holds_any(a, tosses.so_far) {
        prove rules.splits_no_clump(before.clump_of(a), before)
        prove rules.splits_no_clumping(before.clump_of(a), met)
      }
    }
  }
}
