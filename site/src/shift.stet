// The night shift's stages, and the socks that keep coming in it.
import random
import ./drum { Drum, PaddleCount }
import ./laundry { Laundry, partner }
import ./loads { Load }
import ./pattern { Dye, Fabric, Motif, Pattern, trims_for }
import ./tally { Feat }
import ./tumbler { Tumbler, is_new, only_adds_pairs }

pub const starting_seconds = 60
pub const paddles: PaddleCount = 4
pub const pairs_per_stage = 10
pub const clump_seconds = 2

// This is all the time that catches can win. Waits for a last toss mustn't take a shift past it.
pub const longest_seconds = 210

// There's a star for making this many pairs.
pub const star_pairs = [10, 25, 40]

// `pairs` is the number that are in play.
pub table Stage | pairs: Int | catch_seconds: Int {
  first         | 3          | 5
  second        | 4          | 4
  third         | 5          | 3
  fourth        | 6          | 2
  fifth         | 7          | 1
  sixth         | 8          | 0
}

pub fn Stage.after(pairs_made: Size) -> Stage {
  Stage.all[min(pairs_made / pairs_per_stage, Stage.all.size - 1)]
}

pub fn Stage.number(self) -> Int { Int(self) + 1 }

pub fn Stage.speed(self) -> F64 {
  share = F64(Int(self)) / F64(Stage.all.size - 1)
  Load.warm_up.speed * (1.0 - share) + Load.lost_and_found.speed * share
}

// What a feat in this stage adds to the timer. During a wait at 0:00, a clump has nothing to take.
pub fn Stage.seconds_for(self, feat: Feat, is_waiting: Bool) -> Int {
  match feat {
    :caught => @catch_seconds
    :player_clumped => if is_waiting { 0 } else { -clump_seconds }
    :tumbled | :dryer_clumped => 0
  }
}

// The most time that a shift can have been given, which is if every pair was caught. The first
// ten pairs are in five of these terms, the next ten are in four, and so on.
pub spec fn most_seconds(pairs: Int) -> Int {
  60 + min(pairs, 10) + min(pairs, 20) + min(pairs, 30) + min(pairs, 40) + min(pairs, 50)
}

pub fn lay_out(seed: Int) -> Tumbler {
  claim result.cloths.size == 6 and every id in 0..6 { is_new(result, id) }
  claim result.in_flight is none and has_no_lookalikes(result.laundry)
  claim identical(result.drum, Drum { paddles, speed: Stage.first.speed() })

  var empty = Tumbler(Laundry([]), Drum { paddles, speed: Stage.first.speed() })
  restock(edit empty, 0, seed)
  empty
}

// Brings the drum's speed, and the number of pairs in play, up to those of the stage.
pub fn restock(edit stocked: Tumbler, pairs_made: Size, seed: Int) {
  proved require has_no_lookalikes(stocked.laundry)
  proved require stocked.cloths.size <= 2 * (pairs_made + Stage.after(pairs_made).pairs)
  claim stocked.cloths.size == 2 * (pairs_made + Stage.after(pairs_made).pairs)
  claim only_adds_pairs(old stocked, stocked) and has_no_lookalikes(stocked.laundry)
  claim identical(stocked.drum, Drum { ..old stocked.drum, speed: Stage.after(pairs_made).speed() })

  stage = Stage.after(pairs_made)
  stocked.set_speed(stage.speed())
  while stocked.cloths.size < 2 * (pairs_made + stage.pairs) {
    invariant only_adds_pairs(old stocked, stocked) and has_no_lookalikes(stocked.laundry)

    stocked.add_pair(next_pattern(seed, stocked.laundry))
  }
}

// Any two pairs in play differ in their main color or their motif.
pub spec fn has_no_lookalikes(laundry: Laundry) -> Bool {
  every a, one in laundry.socks {
    every b, other in laundry.socks {
      if one.place != :vented and other.place != :vented and b != a and b != partner(a) {
        one.pattern.ground != other.pattern.ground or one.pattern.motif != other.pattern.motif
      }
    }
  }
}

// Draws the pattern of the next pair to join this laundry.
fn next_pattern(seed: Int, laundry: Laundry) -> Pattern {
  claim every sock in laundry.socks {
    not sock.is_in_play()
      or sock.pattern.ground != result.ground
      or sock.pattern.motif != result.motif
  }

  var rng = random.stream(seed, laundry.socks.size)
  looks = Dye.all.flat_map(ground => Motif.all.map(motif => (ground, motif)))
  unused = looks.filter(((ground, motif)) => not has_look_in_play(laundry, ground, motif))
  (ground, motif) = unused[rng.below(unused.size)]
  fabric = Fabric.all[rng.below(Fabric.all.size)]
  trim = if rng.chance(0.5) { trims_for(ground).0 } else { trims_for(ground).1 }
  Pattern { fabric, motif, ground, trim }
}

fn has_look_in_play(laundry: Laundry, ground: Dye, motif: Motif) -> Bool {
  laundry.socks.any(sock => {
    sock.is_in_play() and sock.pattern.ground == ground and sock.pattern.motif == motif
  })
}
