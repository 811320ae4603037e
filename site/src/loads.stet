// The loads to play through, and how one is dealt.
import random
import ./drum { PaddleCount }
import ./laundry { Laundry, Place }
import ./pattern { Dye, Fabric, Motif, Pattern, trims_for }
import ./rules

// With fewer dyes than pairs, a load has lookalikes. `speed` is the drum's, in radians a second.
pub table Load | title: Str | pairs: Int | fabrics: Int | dyes: Int | paddles: PaddleCount
    | speed: F64 | seconds: Int {
  warm_up        | "Warm-up"      | 3 | 2 | 3 | 3 | 0.55 | 75
  gym_bag        | "Gym bag"      | 4 | 3 | 4 | 3 | 0.55 | 65
  ski_trip       | "Ski trip"     | 5 | 3 | 5 | 3 | 0.6  | 70
  twins          | "The twins"    | 5 | 2 | 2 | 3 | 0.6  | 60
  roommates      | "Roommates"    | 6 | 3 | 6 | 4 | 0.62 | 70
  express        | "Express"      | 5 | 3 | 5 | 4 | 0.7  | 40
  team_kit       | "Team kit"     | 7 | 3 | 2 | 4 | 0.65 | 70
  lost_and_found | "Lost & found" | 9 | 3 | 4 | 4 | 0.7  | 85
}

pub fn Load.number(self) -> Int { Int(self) + 1 }

pub fn Load.tip(self) -> Str {
  match self {
    :warm_up =>
      "Aim, then click or tap to toss a sock at its falling partner. Socks only cling in mid-air."
    :gym_bag => "Wool drops early. Land beside it, and let a paddle tip one onto the other."
    :ski_trip => "If both socks are in the basket, toss one in, and catch it with the other."
    :twins => "These look alike, so check the pattern. Odd socks that meet will clump."
    :roommates => "Four paddles make a busy drum. You can pick any sock from the basket."
    :express => "There's no time to wait around. Pick whichever sock is about to fall."
    :team_kit => "Hit a clumped sock with its partner to pull it free, or fish the clump out."
    :lost_and_found => "It's every sock that anyone ever left here. Send them all home."
  }
}

// Nylon comes first, since it floats down slowly and is the easiest to hit.
const fabrics_by_ease: List<Fabric> = [:nylon, :cotton, :wool]

// Deals a load, with one odd sock in the drum for each paddle, and the rest in the basket.
pub fn Load.deal(self, seed: Int) -> Laundry {
  // Every sock has a partner, and both are there to be played.
  claim every a, one in result.socks {
    one.place != :vented
      and any b, other in result.socks { b != a and other.pattern == one.pattern }
  }

  // It has as many pairs as the board says, and no clumps yet.
  claim result.socks.size == 2 * @pairs
  claim every id in 0..result.socks.size { rules.is_alone(result, id) }
  claim every id, sock in result.socks { sock.place == @starting_place(id) }

  claim never panics

  var dealt = Laundry(@patterns(seed))
  for pair in 0..min(@paddles, dealt.socks.size / 2) { dealt.put_in_drum(2 * pair) }
  dealt
}

pub spec fn Load.starting_place(self, id: Int) -> Place {
  if id % 2 == 0 and id / 2 < @paddles { :drum } else { :basket }
}

fn Load.patterns(self, seed: Int) -> List<Pattern> {
  claim result.size == @pairs and result.all_distinct(pattern => pattern)

  var rng = random.new(seed)
  grounds = rng.sample(Dye.all, @dyes)
  motifs = rng.sample(Motif.all, Motif.all.size)
  coin_flips = List.filled_by(@pairs, _ => rng.chance(0.5))
  List.filled_by(@pairs, pair => {
    ground = grounds[pair % grounds.size]
    Pattern {
      fabric: fabrics_by_ease[pair % @fabrics],
      motif: motifs[pair % motifs.size],
      ground,
      trim: if coin_flips[pair] { trims_for(ground).0 } else { trims_for(ground).1 },
    }
  })
}
