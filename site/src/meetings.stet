// What happens when socks meet in the air: partners leave, and any others clump.
import ./cloth { Cloth }
import ./laundry { Laundry, partner }
import ./rules

pub type Outcome = matched | clumped

// Two socks that met in the air. If they were odd ones, the meeting is a clumping.
pub data Meeting { outcome: Outcome, a: Int, b: Int }

pub fn Meeting.involves(self, id: Int) -> Bool { @a == id or @b == id }

pub fn meet_in_air(laundry: Laundry, cloths: [Cloth], a: Int, b: Int) -> Bool {
  require cloths.size == laundry.socks.size

  laundry.is_in(a, :drum)
    and laundry.is_in(b, :drum)
    and cloths[a].is_airborne()
    and cloths[b].is_airborne()
    and cloths[min(a, b)].touches(cloths[max(a, b)])
}

pub fn vent_matches(edit laundry: Laundry, cloths: [Cloth]) -> List<Meeting> {
  require cloths.size == laundry.socks.size
  claim laundry.socks.size == old laundry.socks.size

  // A sock leaves if it meets its partner in the air, and otherwise stays where it was.
  claim every id, was in old laundry.socks {
    laundry.socks[id].pattern == was.pattern
      and laundry.socks[id].place
        == (if meet_in_air(old laundry, cloths, id, partner(id)) { :vented } else { was.place })
  }

  // The socks that stay keep their clumps.
  claim every id, sock in laundry.socks { sock.place == :vented or sock == old laundry.socks[id] }

  // It lists each pair that left, once.
  claim every meeting in result {
    meeting.outcome == :matched
      and rules.touch_in_air(cloths, meeting.a, meeting.b)
      and rules.really_happened(meeting, old laundry, laundry)
  }

  claim rules.lists_every_match(result, old laundry, laundry)
  claim result.all_distinct(meeting => meeting)

  var meetings = List<Meeting>()
  for pair in 0..cloths.size / 2 {
    (a, b) = (2 * pair, 2 * pair + 1)
    if meet_in_air(laundry, cloths, a, b) {
      laundry.vent_pair(a)
      meetings.push(Meeting { outcome: :matched, a, b })
    }
  }

  meetings
}

// This comes after `vent_matches`, so any socks that still meet are odd ones.
pub fn clump_the_rest(edit laundry: Laundry, cloths: [Cloth]) -> List<Meeting> {
  require cloths.size == laundry.socks.size
  claim laundry.socks.size == old laundry.socks.size
  claim every id, was in old laundry.socks {
    laundry.socks[id].pattern == was.pattern and laundry.socks[id].place == was.place
  }

  // Socks that meet end up in one clump, and no clump comes apart.
  claim every b in 0..cloths.size {
    every a in 0..b { is_settled(old laundry, laundry, cloths, a, b) }
  }

  claim rules.stay_stuck(old laundry, laundry)
  claim rules.join_only_by_meeting(old laundry, laundry, cloths)

  // It lists the meetings that joined the clumps, each once.
  claim every meeting in result {
    meeting.outcome == :clumped
      and rules.touch_in_air(cloths, meeting.a, meeting.b)
      and rules.are_stuck(laundry, meeting.a, meeting.b)
      and not rules.are_stuck(old laundry, meeting.a, meeting.b)
  }

  claim rules.lists_every_clumping(result, old laundry, laundry)
  claim result.all_distinct(meeting => meeting)

  var meetings = List<Meeting>()
  for b in 0..cloths.size {
    for a in 0..b {
      // The socks that have been looked at so far are in one clump if they meet.
      invariant every j in 0..b {
        every i in 0..j { is_settled(old laundry, laundry, cloths, i, j) }
      }

      invariant every i in 0..a { is_settled(old laundry, laundry, cloths, i, b) }
      invariant rules.stay_stuck(old laundry, laundry)
      invariant rules.join_only_by_meeting(old laundry, laundry, cloths)
      invariant rules.lists_every_clumping(meetings, old laundry, laundry)

      if not laundry.are_clumped(a, b) and meet_in_air(laundry, cloths, a, b) {
        laundry.join_clumps(a, b)
        meetings.push(Meeting { outcome: :clumped, a, b })
      }
    }
  }

  meetings
}

spec fn is_settled(before: Laundry, after: Laundry, cloths: [Cloth], a: Int, b: Int) -> Bool {
  not meet_in_air(before, cloths, a, b) or after.are_clumped(a, b)
}
