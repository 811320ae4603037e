// The rules that `Tumbler` and `Game` both claim. Each compares the laundry before a step with the
// laundry after it. They don't call the code in meetings.stet, so a slip there can't change them.
import ./cloth { Cloth }
import ./laundry { Laundry }

pub spec fn touch_in_air(cloths: [Cloth], a: Int, b: Int) -> Bool {
  0 <= a < b < cloths.size
    and cloths[a].is_airborne()
    and cloths[b].is_airborne()
    and cloths[a].touches(cloths[b])
}

pub spec fn are_stuck(load: Laundry, a: Int, b: Int) -> Bool {
  load.is_in(a, :drum) and load.is_in(b, :drum) and load.socks[a].clump == load.socks[b].clump
}

// No two socks in the drum touch in the air without being in one clump.
pub spec fn clump_on_meeting(after: Laundry, cloths: [Cloth]) -> Bool {
  every a, one in after.socks {
    every b, other in after.socks {
      if one.place == :drum and other.place == :drum and touch_in_air(cloths, a, b) {
        are_stuck(after, a, b)
      }
    }
  }
}

// Socks that were stuck together still are, if they're both still in the drum.
pub spec fn stay_stuck(before: Laundry, after: Laundry) -> Bool {
  every a, one in after.socks {
    every b, other in after.socks {
      if one.place == :drum and other.place == :drum and are_stuck(before, a, b) {
        are_stuck(after, a, b)
      }
    }
  }
}

// Whether each clump is wholly inside the group or wholly outside it.
pub spec fn splits_no_clump(group: Set<Int>, load: Laundry) -> Bool {
  every a in 0..load.socks.size {
    every b in 0..load.socks.size {
      if are_stuck(load, a, b) { group.has(a) == group.has(b) }
    }
  }
}

// Socks join a clump only by meeting in the air. Several clumps can join at once, in a chain, so
// this says it of any group of whole clumps: if none of its socks meets one from outside, then none
// ends up stuck to one from outside.
pub spec fn join_only_by_meeting(before: Laundry, after: Laundry, cloths: [Cloth]) -> Bool {
  every group: Set<Int> {
    if splits_no_clump(group, before) and keeps_to_itself(group, after, cloths) {
      splits_no_clump(group, after)
    }
  }
}

pub spec fn keeps_to_itself(group: Set<Int>, load: Laundry, cloths: [Cloth]) -> Bool {
  every a, one in load.socks {
    every b, other in load.socks {
      if one.place == :drum and other.place == :drum and touch_in_air(cloths, a, b) {
        group.has(a) == group.has(b)
      }
    }
  }
}
