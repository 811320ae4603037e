// The list of pairs that have left, which the clothesline shows and the pair count counts.
import ./laundry { Laundry }
import ./meetings { Meeting }
import ./pattern { Pattern }
import ./rules

// The line has each pair that has left, once, and nothing else.
pub spec fn are_those_that_left(line: [Pattern], load: Laundry) -> Bool {
  line.all_distinct(pattern => pattern)
    and (every sock in load.socks { line.has(sock.pattern) == (sock.place == :vented) })
    and every pattern in line {
      any sock in load.socks { sock.pattern == pattern }
    }
}

pub spec fn matched_in(met: [Meeting], load: Laundry) -> [Pattern] {
  require every meeting in met { 0 <= meeting.a < load.socks.size }

  met.filter(meeting => meeting.outcome == :matched).map(meeting => load.socks[meeting.a].pattern)
}

pub fn hang_up(edit line: List<Pattern>, met: [Meeting], load: Laundry) {
  proved require every meeting in met { 0 <= meeting.a < load.socks.size }
  claim line == old line + matched_in(met, load)

  for meeting in met {
    if meeting.outcome == :matched { line.push(load.socks[meeting.a].pattern) }
  }
}

// Hanging up the matches on a true list keeps the line true.
pub proof fn follow_the_meetings(line: [Pattern], met: [Meeting], before: Laundry, after: Laundry) {
  require are_those_that_left(line, before), rules.stay_put_or_leave(before, after)
  require rules.tells_what_happened(met, before, after)
  claim are_those_that_left(line + matched_in(met, after), after)

  added = matched_in(met, after)
  prove added.all_distinct(pattern => pattern)
  prove every pattern in added {
    any id, sock in after.socks {
      sock.pattern == pattern and rules.has_left(before, after, id)
    }
  }
}

pub proof fn are_half_the_socks(line: [Pattern], load: Laundry) {
  require are_those_that_left(line, load)
  claim 2 * line.size == load.socks.count(sock => sock.place == :vented)

  count_socks_on(line, load)
}

// Each pattern on the line adds two socks, which are next to each other.
proof fn count_socks_on(line: [Pattern], load: Laundry) {
  require line.all_distinct(pattern => pattern)
  require every pattern in line {
    any sock in load.socks { sock.pattern == pattern }
  }

  claim load.socks.count(sock => line.has(sock.pattern)) == 2 * line.size

  last = line.last() else return
  rest = line[..line.size - 1]
  count_socks_on(rest, load)
  id = load.socks.find_where(sock => sock.pattern == last) else return
  first = id - id % 2
  prove every other, sock in load.socks {
    (sock.pattern == last) == (other == first or other == first + 1)
  }

  prove every n in 0..=load.socks.size {
    load.socks[..n].count(sock => line.has(sock.pattern))
      == load.socks[..n].count(sock => rest.has(sock.pattern)) + Int(n > first) + Int(n > first + 1)
  }
}
