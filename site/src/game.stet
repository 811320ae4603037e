// One load being played against the dryer's timer.
import ./aim { Aim }
import ./cling
import ./cloth { ticks_per_second }
import ./drum { Drum }
import ./laundry { partner }
import ./loads { Load }
import ./meetings { Meeting }
import ./pattern { Pattern }
import ./tally { Feat, Goal, Tally }
import ./tumbler { Tumbler }
import ./vector { Vector }

pub const fishing_seconds = 3

// Until it's started, the drum turns just for show. It stops if the timer runs out.
pub type Phase = ready | running | won | timed_out

// Something to show and to sound.
pub data Highlight { feat: Feat, points: Int, socks: List<Int>, position: Vector }

pub type Game {
  pub readonly load: Load,
  pub readonly tumbler: Tumbler,
  pub readonly phase: Phase = :ready,
  pub readonly tally: Tally = Tally {},
  // The pairs that have left, in the order that they went.
  pub readonly paired: List<Pattern> = [],
  seed: Int,
  ticks_left: Int,
  picked: Int? = none,
}
  claim @ticks_left >= 0
  // Nobody wins with a sock left over.
  claim if @phase == :won {
    every sock in @tumbler.laundry.socks { sock.place == :vented }
  }

pub fn Game.new(load: Load, seed: Int) -> Game {
  turning = Drum { paddles: load.paddles, speed: load.speed }
  Game {
    load,
    seed,
    tumbler: Tumbler(load.deal(seed), turning),
    ticks_left: load.seconds * ticks_per_second,
  }
}

// This lays the load out afresh, in case socks have tangled while the player was reading.
pub fn Game.start(edit self) {
  if @phase == :ready {
    self = Game { ..Game(@load, @seed), phase: :running, picked: @picked }
  }
}

pub fn Game.is_over(self) -> Bool { @phase is :won | :timed_out }
pub fn Game.seconds_left(self) -> Int { @ticks_left.ceil_div(ticks_per_second) }
pub fn Game.basket(self) -> List<Int> { @tumbler.laundry.ids_in(:basket) }
pub fn Game.pattern(self, id: Int) -> Pattern { @tumbler.laundry.socks[id].pattern }

pub fn Game.time_bonus(self) -> Int {
  if @phase == :won { @seconds_left() * tally.points_per_spare_second } else { 0 }
}

pub fn Game.score(self) -> Int { @tally.points + @time_bonus() }

pub fn Game.goals_met(self) -> List<Goal> {
  if @phase == :won { @tally.goals_met(@load.pairs) } else { [] }
}

// The sock to toss next. Unless the player has picked one, it's one whose partner is in the drum.
pub fn Game.in_hand(self) -> Int? {
  if @picked is not none { return @picked }
  basket = @basket()
  useful = basket.first_where(id => @tumbler.laundry.is_in(partner(id), :drum))
  if useful is none { basket.first() } else { useful }
}

pub fn Game.pick(edit self, id: Int) {
  if @tumbler.laundry.is_in(id, :basket) { @picked = id }
}

// Picks the sock that's this many places along in the basket, and goes round at the ends.
pub fn Game.pick_along(edit self, places: Int) {
  basket = @basket()
  current = basket.find_where(id => @in_hand() == id) else return
  @pick(basket[(current + places).floor_mod(basket.size)])
}

pub fn Game.can_toss(self) -> Bool {
  @phase == :running and @tumbler.in_flight is none and @in_hand() is not none
}

// Returns false if there's nothing to toss just now.
pub fn Game.toss(edit self, how: Aim) -> Bool {
  id = @in_hand() else return false
  if @phase != :running or not @tumbler.toss(id, how) { return false }
  @picked = none
  true
}

pub fn Game.can_fish(self) -> Bool {
  @phase == :running
    and @tumbler.in_flight is none
    and @seconds_left() > fishing_seconds
    and not @tumbler.worst_snag().is_empty()
}

// Returns the socks that went back in the basket. It costs no time if there were none.
pub fn Game.fish_out(edit self) -> List<Int> {
  if not @can_fish() { return [] }
  @spend(fishing_seconds * ticks_per_second)
  @tumbler.fish_out()
}

pub fn Game.tick(edit self) -> List<Highlight> {
  if @phase == :timed_out { return [] }
  tossed = @tumbler.in_flight
  met = @tumbler.tick()
  if @phase != :running { return [] }

  var highlights = List<Highlight>()
  for meeting in met {
    if meeting.outcome == :matched { @paired.push(@pattern(meeting.a)) }
    feat = feat_of(meeting, tossed)
    socks: List<Int> = [meeting.a, meeting.b]
    position = cling.center_of(socks, @tumbler.cloths)
    highlights.push(Highlight { feat, points: @tally.record(feat), socks, position })
  }

  if @tumbler.laundry.socks.all(sock => sock.place == :vented) { @phase = :won } else { @spend(1) }
  highlights
}

fn feat_of(meeting: Meeting, tossed: Int?) -> Feat {
  if meeting.outcome == :tangled { return :clumped }
  if tossed is some(id) and meeting.involves(id) { :caught } else { :tumbled }
}

fn Game.spend(edit self, ticks: Size) {
  @ticks_left = max(@ticks_left - ticks, 0)
  if @ticks_left == 0 { @phase = :timed_out }
}
