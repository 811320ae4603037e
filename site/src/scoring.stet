// Turns a tick's meetings into points.
import ./cling
import ./cloth { Cloth }
import ./laundry { Laundry }
import ./meetings { Meeting }
import ./rules
import ./tally { Feat, Tally, catch_points, streak_points, tumble_points }
import ./vector { Vector }

// Something to show and to sound.
pub data Highlight { feat: Feat, points: Int, socks: List<Int>, position: Vector }

// What a tick does to the tally, if this many pairs leave in it. At most one of them is a catch,
// and it's scored before any clump ends the streak.
pub spec fn is_fair(
  before: Tally,
  after: Tally,
  pairs: Int,
  is_catch: Bool,
  is_clump: Bool,
) -> Bool {
  catches = Int(is_catch)
  earned =
    catches * (catch_points + streak_points * before.streak) + (pairs - catches) * tumble_points
  pairs >= catches
    and after.points == before.points + earned
    and after.catches == before.catches + catches
    and after.streak == (if is_clump { 0 } else { before.streak + catches })
    and (if is_clump { after.clumps > before.clumps } else { after.clumps == before.clumps })
}

pub spec fn is_caught(tossed: Int?, before: Laundry, after: Laundry) -> Bool {
  tossed is some(id) and rules.has_left(before, after, id)
}

pub fn record(edit tally: Tally, met: [Meeting], tossed: Int?, cloths: [Cloth]) -> List<Highlight> {
  proved require rules.has_matches_first(met), has_one_catch_at_most(met, tossed)
  claim is_fair_for(met, tossed, old tally, tally)

  // There's a highlight for each meeting, and the points that they show are the ones scored.
  claim result.size == met.size
  claim every at, meeting in met {
    result[at].socks == [meeting.a, meeting.b] and result[at].feat == feat_of(meeting, tossed)
  }

  claim result.sum(highlight => highlight.points) == tally.points - old tally.points

  var highlights = List<Highlight>()
  for meeting in met {
    feat = feat_of(meeting, tossed)
    socks: List<Int> = [meeting.a, meeting.b]
    position = cling.center_of(socks, cloths)
    highlights.push(Highlight { feat, points: tally.record(feat), socks, position })
  }

  highlights
}

fn feat_of(meeting: Meeting, tossed: Int?) -> Feat {
  if meeting.outcome == :tangled { return :clumped }
  if tossed is some(id) and meeting.involves(id) { :caught } else { :tumbled }
}

spec fn has_feat(met: [Meeting], tossed: Int?, feat: Feat) -> Bool {
  any meeting in met { feat_of(meeting, tossed) == feat }
}

spec fn has_one_catch_at_most(met: [Meeting], tossed: Int?) -> Bool {
  every at, meeting in met {
    feat_of(meeting, tossed) != :caught or not has_feat(met[..at], tossed, :caught)
  }
}

spec fn is_fair_for(met: [Meeting], tossed: Int?, before: Tally, after: Tally) -> Bool {
  pairs = met.count(meeting => meeting.outcome == :matched)
  is_fair(before, after, pairs, has_feat(met, tossed, :caught), has_feat(met, tossed, :clumped))
}

// A true list has a catch, or a clump, just when the socks themselves show one.
pub proof fn follows_the_meetings(met: [Meeting], tossed: Int?, before: Laundry, after: Laundry) {
  require rules.stay_put_or_leave(before, after), rules.tells_what_happened(met, before, after)
  claim has_one_catch_at_most(met, tossed)
  claim has_feat(met, tossed, :caught) == is_caught(tossed, before, after)
  claim has_feat(met, tossed, :clumped) == rules.have_newly_stuck(before, after)

  // With no tangle on the list, each old clump is a group that nothing has joined.
  if not has_feat(met, tossed, :clumped) {
    prove every a in 0..after.socks.size { rules.splits_no_clump(before.clump_of(a), after) } by {
      prove rules.splits_no_clump(before.clump_of(a), before)
      prove rules.splits_no_tangle(before.clump_of(a), met)
    }
  }
}
