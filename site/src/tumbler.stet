// A game's socks, and the drum that turns them.
import ./aim { Aim }
import ./arrival
import ./cling
import ./cloth { Cloth, tick_seconds }
import ./drum { Drum }
import ./laundry { Laundry, Place, partner }
import ./meetings { Meeting }
import ./pattern { Pattern }
import ./rules

// `cloths` has an entry for each sock, and only those in the drum move.
pub type Tumbler {
  pub readonly laundry: Laundry,
  pub readonly cloths: List<Cloth>,
  pub readonly drum: Drum,
  // The sock that was last tossed, until it lands or meets another.
  pub readonly in_flight: Int? = none,
}
  claim @cloths.size == @laundry.socks.size
  // A sock moves as the fabric that it's shown to be.
  claim every id, sock in @laundry.socks { @cloths[id].fabric == sock.pattern.fabric }
  // The next toss never waits for a sock that's no longer in the drum, and so could never land.
  // Nor does a sock that has stuck to another go on to make a catch.
  claim if @in_flight is some(id) { @laundry.is_in(id, :drum) and rules.is_alone(@laundry, id) }
  // A tossed sock can cling at every point of its flight.
  claim if @in_flight is some(id) { @cloths[id].is_airborne() }

// The socks that are already in the drum are flung at the wall, far enough apart not to meet.
pub fn Tumbler.new(take laundry: Laundry, turning: Drum) -> Tumbler {
  claim identical(result.laundry, laundry) and identical(result.drum, turning)
  claim result.in_flight is none
  claim every sock in result.cloths { sock.ticks_aloft == 0 }

  var cloths = laundry.socks.map(sock => Cloth(sock.pattern.fabric, aim.hand))
  for i, id in laundry.ids_in(:drum) {
    start = drum.at_bearing(F64(90 - 68 * i).to_radians(), drum.radius - 65.0)
    cloths[id] = Cloth(cloths[id].fabric, start, velocity: start)
  }

  Tumbler { laundry, cloths, drum: turning }
}

// The paddles go on from where they are.
pub fn Tumbler.set_speed(edit self, speed: F64) { @drum.speed = speed }

// Brings in a pair, with its first sock against the wall and its second at the end of the basket.
pub fn Tumbler.add_pair(edit self, pattern: Pattern) {
  proved require not @laundry.has_in_play(pattern)
  claim only_adds_pairs(old self, self) and identical(@drum, old @drum)
  claim @cloths.size == old @cloths.size + 2
  claim every id in old @cloths.size..@cloths.size { @laundry.socks[id].pattern == pattern }

  others = @laundry.ids_in(:drum).map(id => @cloths[id].center())
  @laundry.add_pair(pattern)
  @laundry.put_in_drum(@cloths.size)
  @cloths.push(arrival.against_wall(pattern.fabric, @drum, others))
  @cloths.push(Cloth(pattern.fabric, aim.hand))
}

// Every sock that isn't new is just as it was, in its clump and in its motion.
pub spec fn only_adds_pairs(before: Tumbler, after: Tumbler) -> Bool {
  after.cloths.size >= before.cloths.size
    and after.in_flight == before.in_flight
    and every id, now in after.laundry.socks {
      if id < before.cloths.size {
        now == before.laundry.socks[id] and identical(after.cloths[id], before.cloths[id])
      } else {
        is_new(after, id)
      }
    }
}

// A pair starts with one sock in the drum, by itself and not airborne, and one in the basket.
pub spec fn is_new(after: Tumbler, id: Int) -> Bool {
  after.laundry.is_in(id, if id % 2 == 0 { :drum } else { :basket })
    and rules.is_alone(after.laundry, id)
    and after.cloths[id].ticks_aloft == 0
}

// Tosses a sock from the basket, unless the last one is still in flight.
pub fn Tumbler.toss(edit self, id: Int, how: Aim) -> Bool {
  claim result == (old @laundry.is_in(id, :basket) and old @in_flight is none)
  claim if result {
    @in_flight == id and @laundry.is_in(id, :drum) and @cloths[id].is_airborne()
  } else {
    identical(self, old self)
  }

  claim every sock: Int {
    @laundry.is_in(sock, :vented) == old @laundry.is_in(sock, :vented)
  }

  claim if result { moves_only(old self, self, [id], :drum) }

  if @in_flight is not none or not @laundry.is_in(id, :basket) { return false }
  @laundry.put_in_drum(id)
  @cloths[id] = Cloth.tossed(@cloths[id].fabric, aim.hand, how.velocity())
  @in_flight = id
  true
}

// These socks have gone to `place`, where each is by itself. Every other sock is just as it was,
// in its clump and in its motion, and the drum hasn't turned.
pub spec fn moves_only(before: Tumbler, after: Tumbler, ids: [Int], place: Place) -> Bool {
  after.cloths.size == before.cloths.size
    and identical(after.drum, before.drum)
    and every id, now in after.laundry.socks {
      was = before.laundry.socks[id]
      if ids.has(id) {
        now.place == place and now.pattern == was.pattern and rules.is_alone(after.laundry, id)
      } else {
        now == was and identical(after.cloths[id], before.cloths[id])
      }
    }
}

pub fn Tumbler.tick(edit self) -> List<Meeting> {
  claim rules.leave_only_in_pairs(old @laundry, @laundry, @cloths)
  claim rules.stay_put_or_leave(old @laundry, @laundry) and @cloths.size == old @cloths.size
  claim rules.leave_on_meeting(@laundry, @cloths)
  claim rules.clump_on_meeting(@laundry, @cloths)
  claim rules.stay_stuck(old @laundry, @laundry)
  claim rules.join_only_by_meeting(old @laundry, @laundry, @cloths)

  claim rules.tells_what_happened(result, old @laundry, @laundry)
    and rules.has_matches_first(result)
  claim every meeting in result { rules.touch_in_air(@cloths, meeting.a, meeting.b) }

  claim ends_flight_fairly(old self, self)
  claim @drum.ticks_turning == old @drum.ticks_turning + 1
  claim identical(@drum.turned, old @drum.turned + old @drum.speed * tick_seconds)
  claim rules.count_time_aloft(old @laundry, old @cloths, @cloths, @drum)

  @drum.turn()
  move_socks(@laundry, edit @cloths, @drum)
  matches = meetings.vent_matches(edit @laundry, @cloths)
  met = matches + meetings.clump_the_rest(edit @laundry, @cloths)

  // Unless it's in a meeting, the tossed sock is still a clump by itself.
  proof if @in_flight is some(id) {
    prove rules.splits_no_clump([id], old @laundry)
    prove met.any(meeting => meeting.involves(id)) or rules.splits_no_clumping([id], met)
  }

  if @in_flight is some(id)
      and (@cloths[id].ticks_aloft == 0 or met.any(meeting => meeting.involves(id))) {
    @in_flight = none
  }

  met
}

// A tossed sock is in flight until it lands, leaves or sticks, and that's what makes a catch.
pub spec fn ends_flight_fairly(before: Tumbler, after: Tumbler) -> Bool {
  id = before.in_flight else return after.in_flight is none
  flies_on = after.laundry.is_in(id, :drum)
    and rules.is_alone(after.laundry, id)
    and after.cloths[id].ticks_aloft != 0
  after.in_flight == if flies_on { some(id) } else { none }
}

fn move_socks(laundry: Laundry, edit cloths: [Cloth], turning: Drum) {
  proved require cloths.size == laundry.socks.size
  claim rules.count_time_aloft(laundry, old cloths, cloths, turning)
  claim every id, was in old cloths { cloths[id].fabric == was.fabric }

  cling.draw_partners_in(laundry, edit cloths)
  cling.make_room(laundry, edit cloths)
  clumps = laundry.clumps()
  for at, clump in clumps {
    invariant every id in 0..cloths.size {
      if clumps[..at].count(done => done.has(id)) == 0 {
        cloths[id].ticks_aloft == old cloths[id].ticks_aloft
      } else {
        cloths[id].ticks_aloft == 0
          or (cloths[id].ticks_aloft == old cloths[id].ticks_aloft + 1
            and every other in 0..cloths.size {
              not rules.are_stuck(laundry, id, other) or cloths[other].is_clear_of(turning)
            })
      }
    }

    prove every id in clump { clumps[..at].count(done => done.has(id)) == 0 }
    move_clump(clump, edit cloths, turning)
  }
}

fn move_clump(clump: [Int], edit cloths: [Cloth], turning: Drum) {
  proved require clump.all_distinct(id => id), every id in clump { 0 <= id < cloths.size }
  claim every id, was in old cloths { clump.has(id) or identical(cloths[id], was) }
  claim every id, was in old cloths { cloths[id].fabric == was.fabric }
  claim (every id in clump { cloths[id].ticks_aloft == 0 }) or every id in clump {
    cloths[id].ticks_aloft == old cloths[id].ticks_aloft + 1 and cloths[id].is_clear_of(turning)
  }

  cling.hold_together(clump, edit cloths)
  grams = clump.sum(id => Int(cloths[id].fabric.grams))
  for id in clump { cloths[id].step(turning, grams) }

  // A sock that dangles from a clump on a paddle isn't airborne.
  if clump.any(id => cloths[id].ticks_aloft == 0) {
    for id in clump { cloths[id].ticks_aloft = 0 }
  }
}

// The socks that most need to come back out. That's the biggest clump, or else a sock whose partner
// is in the drum too, since no toss can match either of those two.
pub fn Tumbler.worst_snag(self) -> List<Int> {
  claim result.is_empty() == every id in 0..@cloths.size { not is_snagged(@laundry, id) }
  claim result.is_empty() or @laundry.is_clump(result)
  claim every id in result { is_snagged(@laundry, id) }
  claim every clump in @laundry.clumps() { clump.size <= max(result.size, 1) }

  biggest = @laundry.clumps().max_by(clump => clump.size) else return []
  if biggest.size > 1 { return biggest }
  stray =
    @laundry.ids_in(:drum).first_where(id => @laundry.is_in(partner(id), :drum)) else return []
  [stray]
}

spec fn is_snagged(laundry: Laundry, id: Int) -> Bool {
  laundry.is_in(id, :drum)
    and (not rules.is_alone(laundry, id) or laundry.is_in(partner(id), :drum))
}

// Puts the worst snag back in the basket, and returns its socks.
pub fn Tumbler.fish_out(edit self) -> List<Int> {
  proved require @in_flight is none
  claim result == old @worst_snag()
  claim moves_only(old self, self, result, :basket)
  claim every sock: Int {
    @laundry.is_in(sock, :vented) == old @laundry.is_in(sock, :vented)
  }

  snag = @worst_snag()
  for id in snag { @laundry.take_back(id) }
  snag
}
