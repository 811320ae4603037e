// Watches games, and judges each tick by where the socks are. It never asks the game whether a sock
// is airborne or touching, since the proofs take those answers on trust.
import ./aim { Aim }
import ./cloth { Cloth }
import ./drum { Drum }
import ./game { Game }
import ./job { Job }
import ./loads { Load }
import ./scripted_players { Move, aim_at_falling_socks, make_move, started }

// A twelfth of a second.
const take_off_ticks = 10

// A sock that the drum has just pushed away can be this far from it, and still be touching it.
const doubtful_gap = 2.0

// For how many ticks a sock's whole clump has been off the drum, at the most and at the least.
data TimeAloft { at_most: Int = 0, at_least: Int = 0 }

// A sock that's tossed has been off the drum all along.
const from_the_hand = TimeAloft { at_most: take_off_ticks, at_least: take_off_ticks }

data Referee {
  game: Game,
  aloft: List<TimeAloft>,
  // A sock that has been seen in the basket can only have reached the drum by a toss.
  seen_in_basket: Set<Int>,
  players_clumps: Int = 0,
  dryers_clumps: Int = 0,
  matches: Int = 0,
}

fn Referee.new(job: Job, seed: Int) -> Referee {
  game = started(job, seed)
  aloft = game.tumbler.laundry.socks.map(sock => {
    if sock.place == :basket { from_the_hand } else { TimeAloft {} }
  })

  Referee { game, aloft, seen_in_basket: Set.of(game.basket()) }
}

fn is_off_drum(sock: Cloth, turning: Drum, gap: F64) -> Bool {
  sock.spine().all(point => turning.contact(point, sock.fabric.girth + gap) is none)
}

// This is negative if the two overlap.
fn gap_between(one: Cloth, other: Cloth) -> F64 {
  var nearest = 1000.0
  for p in one.spine() {
    for q in other.spine() { nearest = min(nearest, (p.x - q.x).hypot(p.y - q.y)) }
  }

  nearest - one.fabric.girth - other.fabric.girth
}

fn Referee.tick(edit self) {
  if @game.is_over() { return }
  before = copy @game.tumbler.laundry
  tally = copy @game.tally
  highlights = @game.tick()
  (after, cloths, turning) = (@game.tumbler.laundry, @game.tumbler.cloths, @game.tumbler.drum)
  playing = before.ids_in(:drum)
  @aloft.grow_by(cloths.size - @aloft.size, TimeAloft {})
  for id in after.ids_in(:basket) {
    @aloft[id] = from_the_hand
    @seen_in_basket.add(id)
  }

  for clump in before.clumps() {
    may_be_off = clump.all(id => is_off_drum(cloths[id], turning, 0.0))
    must_be_off = clump.all(id => is_off_drum(cloths[id], turning, doubtful_gap))
    for id in clump {
      @aloft[id].at_most = if may_be_off { @aloft[id].at_most + 1 } else { 0 }
      @aloft[id].at_least = if must_be_off { @aloft[id].at_least + 1 } else { 0 }
    }
  }

  // Whatever is scored was a meeting in the air.
  for highlight in highlights {
    (a, b) = (highlight.socks[0], highlight.socks[1])
    expect min(@aloft[a].at_most, @aloft[b].at_most) >= take_off_ticks
    expect gap_between(cloths[a], cloths[b]) < 0.001
    expect highlight.feat.is_clump() == (@game.pattern(a) != @game.pattern(b))
    if highlight.feat.is_clump() {
      is_players = after.clump_of(a).any(id => @seen_in_basket.has(id))
      expect (highlight.feat == :player_clumped) == is_players
      if is_players { @players_clumps += 1 } else { @dryers_clumps += 1 }
    } else {
      @matches += 1
    }
  }

  // The streak and the star go just when a clump that has a new member holds a tossed sock.
  is_to_blame = after.clumps().any(clump => {
    clump.size > 1
      and clump.any(id => not before.are_clumped(id, clump[0]))
      and clump.any(id => @seen_in_basket.has(id))
  })

  catches = highlights.count(highlight => highlight.feat == :caught)
  expect @game.tally.streak == if is_to_blame { 0 } else { tally.streak + catches }
  expect (@game.tally.clumps > tally.clumps) == is_to_blame

  // No meeting in the air is missed.
  flying = playing.filter(id => after.is_in(id, :drum) and @aloft[id].at_least >= take_off_ticks)
  for at, a in flying {
    expect cloths[a].is_airborne()
    for b in flying[..at] {
      if gap_between(cloths[a], cloths[b]) < -0.001 {
        expect @game.pattern(a) != @game.pattern(b) and after.are_clumped(a, b)
      }
    }
  }
}

test "in a busy drum, socks cling exactly when they meet in the air" {
  set_time_limit(120s)
  var referee = Referee(:load(each(Load.twins, Load.lost_and_found)), 1), biggest_clump = 0
  for turn in 0..24 {
    _ = referee.game.toss(Aim.nearest(F64(turn * 37 % 90), 0.6))
    for _ in 0..120 { referee.tick() }
    for clump in referee.game.tumbler.laundry.clumps() {
      biggest_clump = max(biggest_clump, clump.size)
    }
  }

  // Otherwise the referee would have had little to judge.
  expect referee.matches >= 2 and referee.players_clumps >= 2 and biggest_clump >= 3
}

test "a drum that's left alone never costs anything, though it clumps in the last three loads" {
  set_time_limit(120s)
  load = Load.all[each(0..Load.all.size)]
  var referee = Referee(:load(load), 1)
  for _ in 0..20 * 120 { referee.tick() }
  expect referee.players_clumps == 0 and referee.game.tally.clumps == 0
  if load.number() >= 6 { expect referee.dryers_clumps > 0 }
}

test "through a whole shift, socks cling exactly when they meet in the air" {
  set_time_limit(120s)
  var referee = Referee(:shift, each(0, 1))
  while not referee.game.is_over() {
    aim_at_falling_socks(edit referee.game)
    referee.tick()
  }

  expect referee.matches >= 60 and min(referee.players_clumps, referee.dryers_clumps) >= 2
}

// Makes a move each second.
fn Referee.play(edit self, moves: [Move]) {
  for move in moves {
    make_move(edit @game, move)
    for _ in 0..120 { @tick() }
    expect @game.tumbler.laundry.ids_in(:vented).size == 2 * @game.paired.size
    expect @game.tumbler.cloths.all(sock => sock.spine().all(point => point.length() < drum.radius))
  }
}

test "however it's dealt and played, socks cling exactly when they meet in the air" (
  job: Job,
  seed: Int,
  moves: [Move; 6],
) {
  set_time_limit(120s)
  var referee = Referee(job, seed)
  referee.play(moves)
}

test "however it's played, pairs leave fairly and the other socks stay inside" (
  load: Load,
  moves: [Move; 12],
) {
  set_time_limit(120s)
  var referee = Referee(:load(load), 1)
  referee.play(moves)
}
