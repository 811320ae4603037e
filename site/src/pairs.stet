// The list of pairs that have left, which the clothesline shows and the pair count counts. A pair
// is known by its first sock, since its pattern may come again.
import ./laundry { Laundry }
import ./meetings { Meeting }
import ./rules

// The line has each pair that has left, once, and nothing else.
pub spec fn are_those_that_left(line: [Int], laundry: Laundry) -> Bool {
  line.all_distinct(id => id)
    and every id: Int { line.has(id) == (id % 2 == 0 and laundry.is_in(id, :vented)) }
}

pub spec fn matched_in(met: [Meeting]) -> [Int] {
  met.filter(meeting => meeting.outcome == :matched).map(meeting => meeting.a)
}

pub fn hang_up(edit line: List<Int>, met: [Meeting]) {
  claim line == old line + matched_in(met)

  for meeting in met {
    if meeting.outcome == :matched { line.push(meeting.a) }
  }
}

// Hanging up the matches on a true list keeps the line true.
pub proof fn follow_the_meetings(line: [Int], met: [Meeting], before: Laundry, after: Laundry) {
  require are_those_that_left(line, before), rules.stay_put_or_leave(before, after)
  require rules.tells_what_happened(met, before, after)
  claim are_those_that_left(line + matched_in(met), after)

  added = matched_in(met)
  prove added.all_distinct(id => id)
  prove every id: Int {
    added.has(id) == (id % 2 == 0 and rules.has_left(before, after, id))
  }
}

pub proof fn are_half_the_socks(line: [Int], laundry: Laundry) {
  require are_those_that_left(line, laundry)
  claim 2 * line.size == laundry.socks.count(sock => sock.place == :vented)

  count_socks_on(line, laundry, laundry.socks.size / 2)
}

// Each pair on the line adds two socks, which are next to each other.
proof fn count_socks_on(line: [Int], laundry: Laundry, pairs: Size) {
  require are_those_that_left(line, laundry), 2 * pairs <= laundry.socks.size
  claim laundry.socks[..2 * pairs].count(sock => sock.place == :vented)
    == 2 * line.count(id => id < 2 * pairs)

  if pairs > 0 { count_socks_on(line, laundry, pairs - 1) }
}
