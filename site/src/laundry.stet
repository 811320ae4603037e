// The bookkeeping for a game's socks: where each one is, and which clump it's in. A sock's id is
// its position in the list, to which a shift keeps adding. Nothing here knows about motion.
import ./pattern { Pattern }
import ./rules

pub type Place = basket | drum | vented

// Socks that have the same `clump` number are stuck together.
pub data Sock { pattern: Pattern, place: Place, clump: Int }

pub fn Sock.is_in_play(self) -> Bool { @place != :vented }

// Socks are dealt two at a time, so 0 goes with 1, 2 with 3, and so on.
pub fn partner(id: Int) -> Int {
  if id % 2 == 0 { id + 1 } else { id - 1 }
}

pub type Laundry { pub readonly socks: List<Sock>, next_clump: Int }
  // Every sock has a partner, which is the only other sock in play that it matches.
  claim @socks.size % 2 == 0
  claim every id, sock in @socks { sock.pattern == @socks[partner(id)].pattern }
  claim every a, one in @socks {
    every b, other in @socks {
      if one.is_in_play() and other.is_in_play() and one.pattern == other.pattern {
        b == a or b == partner(a)
      }
    }
  }
  // No sock is ever left behind by its partner.
  claim every id, sock in @socks {
    (sock.place == :vented) == (@socks[partner(id)].place == :vented)
  }
  // Outside the drum, a sock is a clump by itself.
  claim every a, one in @socks {
    every b, other in @socks { a == b or one.clump != other.clump or one.place == :drum }
  }
  claim every sock in @socks { sock.clump < @next_clump }

// Puts two socks of each pattern in the basket. A pattern that's repeated is dealt only once.
pub fn Laundry.new(patterns: [Pattern]) -> Laundry {
  claim every sock in result.socks { sock.place == :basket }
  claim every pattern in patterns { result.socks.any(sock => sock.pattern == pattern) }
  claim if patterns.all_distinct(pattern => pattern) { result.socks.size == 2 * patterns.size }

  var laundry = Laundry { socks: [], next_clump: 0 }
  for at, pattern in patterns {
    invariant every sock in laundry.socks { patterns[..at].has(sock.pattern) }
    invariant if patterns.all_distinct(it => it) { laundry.socks.size == 2 * at }

    if not laundry.has_in_play(pattern) { laundry.add_pair(pattern) }
  }

  laundry
}

pub fn Laundry.has_in_play(self, pattern: Pattern) -> Bool {
  @socks.any(sock => sock.is_in_play() and sock.pattern == pattern)
}

// Puts two more socks at the end of the basket. Their pattern may be one that has left.
pub fn Laundry.add_pair(edit self, pattern: Pattern) {
  require not @has_in_play(pattern)

  @socks.push(Sock { pattern, place: :basket, clump: @next_clump })
  @socks.push(Sock { pattern, place: :basket, clump: @next_clump + 1 })
  @next_clump += 2
}

pub fn Laundry.is_in(self, id: Int, place: Place) -> Bool {
  0 <= id < @socks.size and @socks[id].place == place
}

pub fn Laundry.ids_in(self, place: Place) -> List<Int> {
  claim every id: Int { result.has(id) == @is_in(id, place) }

  var ids = List<Int>()
  for id, sock in @socks {
    if sock.place == place { ids.push(id) }
  }

  ids
}

pub fn Laundry.are_clumped(self, a: Int, b: Int) -> Bool { @socks[a].clump == @socks[b].clump }

// Whether this sock is in the drum, and its clump holds one of the others, which may be itself.
pub fn Laundry.clump_holds_any(self, id: Int, others: Set<Int>) -> Bool {
  @is_in(id, :drum) and @clump_of(id).any(other => others.has(other))
}

// The socks that are in one clump with this one, which is among them.
pub fn Laundry.clump_of(self, id: Int) -> List<Int> {
  require 0 <= id < @socks.size
  claim every other: Int {
    result.has(other) == (0 <= other < @socks.size and @socks[other].clump == @socks[id].clump)
  }

  claim result.all_distinct(other => other)

  var members = List<Int>()
  for other, sock in @socks {
    if sock.clump == @socks[id].clump { members.push(other) }
  }

  members
}

// Whether these are all the socks of one clump in the drum, each listed once.
pub spec fn Laundry.is_clump(self, ids: [Int]) -> Bool {
  ids.size > 0 and ids.all_distinct(id => id) and every id in ids {
    @is_in(id, :drum)
      and every other in 0..@socks.size { ids.has(other) == @are_clumped(id, other) }
  }
}

// The clumps in the drum, including those of one sock.
pub fn Laundry.clumps(self) -> List<List<Int>> {
  claim every id, sock in @socks {
    result.count(clump => clump.has(id)) == (if sock.place == :drum { 1 } else { 0 })
  }

  claim every clump in result { @is_clump(clump) }

  var clumps = List<List<Int>>(), seen = Set<Int>()
  for id, sock in @socks {
    invariant every other, each_sock in @socks {
      clumps.count(clump => clump.has(other)) == (if seen.has(each_sock.clump) { 1 } else { 0 })
        and (if seen.has(each_sock.clump) {
          each_sock.place == :drum
        } else {
          other >= id or each_sock.place != :drum
        })
    }

    if sock.place == :drum and not seen.has(sock.clump) {
      seen.add(sock.clump)
      clumps.push(@clump_of(id))
    }
  }

  clumps
}

// The clumps of two or more socks. These are the only ones that a player would call clumps.
pub fn Laundry.stuck_clumps(self) -> List<List<Int>> { @clumps().filter(clump => clump.size > 1) }

pub fn Laundry.has_stuck_clump(self) -> Bool {
  claim result == rules.has_stuck_socks(self)

  proof if @stuck_clumps().first() is some(clump) {
    prove rules.are_stuck(self, clump[0], clump[1]) and not rules.is_alone(self, clump[0])
  }

  not @stuck_clumps().is_empty()
}

pub fn Laundry.put_in_drum(edit self, id: Int) {
  require @is_in(id, :basket)
  claim @socks.size == old @socks.size
  claim every other, was in old @socks {
    @socks[other] == (if other == id { Sock { ..was, place: :drum } } else { was })
  }

  @socks[id].place = :drum
}

// Makes one clump of the two that these socks are in.
pub fn Laundry.join_clumps(edit self, a: Int, b: Int) {
  require @is_in(a, :drum) and @is_in(b, :drum)
  claim @socks.size == old @socks.size
  claim every id, was in old @socks {
    @socks[id]
      == (if was.clump == old @socks[b].clump {
        Sock { ..was, clump: old @socks[a].clump }
      } else {
        was
      })
  }

  kept = @socks[a].clump
  absorbed = @socks[b].clump
  for edit sock in @socks {
    if sock.clump == absorbed { sock.clump = kept }
  }
}

// Sends a sock and its partner out. Whatever they were stuck to stays behind.
pub fn Laundry.vent_pair(edit self, id: Int) {
  require @is_in(id, :drum) and @is_in(partner(id), :drum)
  claim @socks.size == old @socks.size
  claim every other, was in old @socks {
    if other == id or other == partner(id) {
      @socks[other].place == :vented and @socks[other].pattern == was.pattern
    } else {
      @socks[other] == was
    }
  }

  @socks[id] = Sock { ..@socks[id], place: :vented, clump: @next_clump }
  @socks[partner(id)] = Sock { ..@socks[partner(id)], place: :vented, clump: @next_clump + 1 }
  @next_clump += 2
}

// Peels a sock off its clump, and puts it back in the basket.
pub fn Laundry.take_back(edit self, id: Int) {
  require @is_in(id, :drum)
  claim @socks.size == old @socks.size
  claim @socks[id].place == :basket and @socks[id].pattern == old @socks[id].pattern
  claim every other, was in old @socks { other == id or @socks[other] == was }

  @socks[id] = Sock { ..@socks[id], place: :basket, clump: @next_clump }
  @next_clump += 1
}
