// The player's best result on each load, and on the night shift.
import json { Json }
import ./game { Game }
import ./job { Job }

pub data Best { score: Int = 0, stars: Int = 0 }
pub Best is Json

// These are saved under each job's name, so loads can be added or reordered.
pub data Records { bests: Map<Text, Best> = Map() }
pub Records is Json

fn name_of(job: Job) -> Str {
  match job {
    :load(load) => load.name
    :shift => "night_shift"
  }
}

pub fn Records.best(self, job: Job) -> Best { @bests.get(name_of(job)) else Best {} }

// Only a load that's won counts, or a shift that has run its course. Returns whether its score
// beats the best.
pub fn Records.add_game(edit self, played: Game) -> Bool {
  spec counts = played.phase == :won or (played.job == :shift and played.phase == :timed_out)
  claim if counts {
    @best(played.job).score == max(played.score(), old @best(played.job).score)
      and @best(played.job).stars == max(played.stars(), old @best(played.job).stars)
  } else {
    identical(self, old self)
  }

  claim every other: Job { other == played.job or @best(other) == old @best(other) }
  claim result == (counts and played.score() > old @best(played.job).score)

  if not played.has_result() { return false }
  is_new_best = played.score() > @best(played.job).score
  @add(played.job, played.score(), played.stars())
  is_new_best
}

fn Records.add(edit self, job: Job, score: Int, stars: Int) {
  claim @best(job).score == max(score, old @best(job).score)
  claim @best(job).stars == max(stars, old @best(job).stars)
  claim every other: Job { other == job or @best(other) == old @best(other) }

  best = @best(job)
  @bests[name_of(job)] = Best { score: max(score, best.score), stars: max(stars, best.stars) }
}

test "the best score and the most stars can come from different games" {
  var records = Records {}
  records.add(:load(:twins), 900, 1)
  records.add(:load(:twins), 700, 3)
  expect records.best(:load(:twins)) == Best { score: 900, stars: 3 }
}
