// The player's best result on each load.
import json { Json }
import ./game { Game }
import ./loads { Load }

pub data Best { score: Int = 0, stars: Int = 0 }
pub Best is Json

// These are saved under each load's name, so loads can be added or reordered.
pub data Records { bests: Map<Text, Best> = Map() }
pub Records is Json

pub fn Records.best(self, load: Load) -> Best { @bests.get(load.name) else Best {} }

// Only a win counts, and it counts for the load that was played.
pub fn Records.add_game(edit self, played: Game) {
  claim if played.phase == :won {
    @best(played.load).score == max(played.score(), old @best(played.load).score)
      and @best(played.load).stars == max(played.goals_met().size, old @best(played.load).stars)
  } else {
    identical(self, old self)
  }

  claim every other: Load { other == played.load or @best(other) == old @best(other) }

  if played.phase == :won { @add(played.load, played.score(), played.goals_met().size) }
}

fn Records.add(edit self, load: Load, score: Int, stars: Int) {
  claim @best(load).score == max(score, old @best(load).score)
  claim @best(load).stars == max(stars, old @best(load).stars)
  claim every other: Load { other == load or @best(other) == old @best(other) }

  best = @best(load)
  @bests[load.name] = Best { score: max(score, best.score), stars: max(stars, best.stars) }
}

test "the best score and the most stars can come from different games" {
  var records = Records {}
  records.add(:twins, 900, 1)
  records.add(:twins, 700, 3)
  expect records.best(:twins) == Best { score: 900, stars: 3 }
}
