// The rules that `Tumbler` and `Game` both claim. Each compares the laundry before a step with the
// laundry after it. They don't call the code in meetings.stet, so a slip there can't change them.
import ./cloth { Cloth }
import ./drum { Drum }
import ./laundry { Laundry, partner }
import ./meetings { Meeting }

pub spec fn has_left(before: Laundry, after: Laundry, id: Int) -> Bool {
  after.is_in(id, :vented) and not before.is_in(id, :vented)
}

pub spec fn touch_in_air(cloths: [Cloth], a: Int, b: Int) -> Bool {
  0 <= a < b < cloths.size
    and cloths[a].is_airborne()
    and cloths[b].is_airborne()
    and cloths[a].touches(cloths[b])
}

// A sock's time aloft goes up by a tick only if its whole clump is clear of the drum, and otherwise
// starts again. So an airborne sock's clump has been clear for the last ten ticks, or since its
// toss.
pub spec fn count_time_aloft(
  laundry: Laundry,
  before: [Cloth],
  after: [Cloth],
  turning: Drum,
) -> Bool {
  before.size == laundry.socks.size and after.size >= before.size and every a in 0..before.size {
    every b in 0..before.size {
      if are_stuck(laundry, a, b) and after[a].ticks_aloft != 0 {
        after[a].ticks_aloft == before[a].ticks_aloft + 1 and after[b].is_clear_of(turning)
      }
    }
  }
}

// No sock ever leaves without one that matches it, which it's touching while both are airborne.
pub spec fn leave_only_in_pairs(before: Laundry, after: Laundry, cloths: [Cloth]) -> Bool {
  every a, one in after.socks {
    if has_left(before, after, a) {
      any b, other in after.socks {
        has_left(before, after, b)
          and one.pattern == other.pattern
          and (touch_in_air(cloths, a, b) or touch_in_air(cloths, b, a))
      }
    }
  }
}

// Matching socks that touch in the air never stay.
pub spec fn leave_on_meeting(after: Laundry, cloths: [Cloth]) -> Bool {
  every a, one in after.socks {
    every b, other in after.socks {
      if one.place == :drum and other.place == :drum and touch_in_air(cloths, a, b) {
        one.pattern != other.pattern
      }
    }
  }
}

// Each sock is the same, and where it was, unless it has gone from the drum to the vent.
pub spec fn stay_put_or_leave(before: Laundry, after: Laundry) -> Bool {
  after.socks.size >= before.socks.size and every id, was in before.socks {
    now = after.socks[id]
    now.pattern == was.pattern
      and (now.place == was.place or (was.place == :drum and now.place == :vented))
  }
}

pub spec fn are_stuck(laundry: Laundry, a: Int, b: Int) -> Bool {
  laundry.is_in(a, :drum)
    and laundry.is_in(b, :drum)
    and laundry.socks[a].clump == laundry.socks[b].clump
}

pub spec fn is_alone(laundry: Laundry, id: Int) -> Bool {
  every other in 0..laundry.socks.size { other == id or not are_stuck(laundry, id, other) }
}

pub spec fn has_stuck_socks(laundry: Laundry) -> Bool {
  any id in 0..laundry.socks.size { not is_alone(laundry, id) }
}

// No two socks in the drum touch in the air without being in one clump.
pub spec fn clump_on_meeting(after: Laundry, cloths: [Cloth]) -> Bool {
  every a, one in after.socks {
    every b, other in after.socks {
      if one.place == :drum and other.place == :drum and touch_in_air(cloths, a, b) {
        are_stuck(after, a, b)
      }
    }
  }
}

// Socks that were stuck together still are, if they're both still in the drum.
pub spec fn stay_stuck(before: Laundry, after: Laundry) -> Bool {
  every a, one in after.socks {
    every b, other in after.socks {
      if one.place == :drum and other.place == :drum and are_stuck(before, a, b) {
        are_stuck(after, a, b)
      }
    }
  }
}

// Whether each clump is wholly inside the group or wholly outside it.
pub spec fn splits_no_clump(group: [Int], laundry: Laundry) -> Bool {
  every a in 0..laundry.socks.size {
    every b in 0..laundry.socks.size {
      if are_stuck(laundry, a, b) { group.has(a) == group.has(b) }
    }
  }
}

// Socks join a clump only by meeting in the air. Several clumps can join at once, in a chain, so
// this says it of any group of whole clumps: if none of its socks meets one from outside, then none
// ends up stuck to one from outside.
pub spec fn join_only_by_meeting(before: Laundry, after: Laundry, cloths: [Cloth]) -> Bool {
  every group: List<Int> {
    if splits_no_clump(group, before) and keeps_to_itself(group, after, cloths) {
      splits_no_clump(group, after)
    }
  }
}

pub spec fn keeps_to_itself(group: [Int], laundry: Laundry, cloths: [Cloth]) -> Bool {
  every a, one in laundry.socks {
    every b, other in laundry.socks {
      if one.place == :drum and other.place == :drum and touch_in_air(cloths, a, b) {
        group.has(a) == group.has(b)
      }
    }
  }
}

// Two socks have just stuck, and the clump that they're now in holds one that was tossed.
pub spec fn is_players_clump(tossed: Set<Int>, before: Laundry, after: Laundry) -> Bool {
  any a in 0..after.socks.size {
    any b in 0..after.socks.size {
      a != b
        and are_stuck(after, a, b)
        and not are_stuck(before, a, b)
        and any id in tossed { are_stuck(after, a, id) }
    }
  }
}

// The list has all that happened, nothing else, and nothing twice.
pub spec fn tells_what_happened(met: [Meeting], before: Laundry, after: Laundry) -> Bool {
  (every meeting in met {
    meeting.a < meeting.b and really_happened(meeting, before, after)
  })
    and lists_every_match(met, before, after)
    and lists_every_clumping(met, before, after)
    and met.all_distinct(meeting => meeting)
}

pub spec fn has_matches_first(met: [Meeting]) -> Bool {
  every later, meeting in met {
    every earlier in 0..later {
      meeting.outcome == :clumped or met[earlier].outcome == :matched
    }
  }
}

// A match is of partners that have just left, and a clumping is of odd socks that have just stuck.
pub spec fn really_happened(meeting: Meeting, before: Laundry, after: Laundry) -> Bool {
  (a, b) = (meeting.a, meeting.b)
  match meeting.outcome {
    :matched => b == partner(a) and has_left(before, after, a) and has_left(before, after, b)
    :clumped => b != partner(a) and are_stuck(after, a, b) and not are_stuck(before, a, b)
  }
}

// Each sock that left is in a match on the list.
pub spec fn lists_every_match(met: [Meeting], before: Laundry, after: Laundry) -> Bool {
  every id in 0..after.socks.size {
    if has_left(before, after, id) {
      any meeting in met {
        meeting.outcome == :matched and (meeting.a == id or meeting.b == id)
      }
    }
  }
}

// No clumps join except through clumpings on the list. It's worded as `join_only_by_meeting` is.
pub spec fn lists_every_clumping(met: [Meeting], before: Laundry, after: Laundry) -> Bool {
  every group: List<Int> {
    if splits_no_clump(group, before) and splits_no_clumping(group, met) {
      splits_no_clump(group, after)
    }
  }
}

pub spec fn splits_no_clumping(group: [Int], met: [Meeting]) -> Bool {
  every meeting in met {
    meeting.outcome == :matched or group.has(meeting.a) == group.has(meeting.b)
  }
}
