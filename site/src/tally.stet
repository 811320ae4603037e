// The score for a game, and the stars that a load earns.

pub const tumble_points = 100
pub const catch_points = 200
pub const streak_points = 50
pub const points_per_spare_second = 5

// A catch is a match that's made by the tossed sock before it lands. Any other match is a tumble.
// A clump is the player's if it holds a sock that they've tossed. Any other clump is the dryer's.
pub type Feat = tumbled | caught | player_clumped | dryer_clumped

pub fn Feat.is_clump(self) -> Bool { self is :player_clumped | :dryer_clumped }

// `clumps` counts only the player's, and `streak` is the number of catches since the last of those.
pub data Tally {
  points: Int = 0,
  catches: Int = 0,
  streak: Int = 0,
  longest_streak: Int = 0,
  clumps: Int = 0,
}

pub fn Tally.next_catch_points(self) -> Int { catch_points + streak_points * @streak }

// Returns the points that the feat earned.
pub fn Tally.record(edit self, feat: Feat) -> Int {
  before = @points
  match feat {
    :tumbled => @points += tumble_points
    :caught => {
      @points += @next_catch_points()
      @catches += 1
      @streak += 1
      @longest_streak = max(@longest_streak, @streak)
    }
    :player_clumped => {
      @clumps += 1
      @streak = 0
    }
    :dryer_clumped => {}
  }

  @points - before
}

pub table Goal | wording: Str {
  finish       | "Pair every sock"
  catch_half   | "Catch half the pairs"
  stay_tidy    | "Make no clumps"
}

// The goals that a finished load has met. Each is worth a star.
pub fn Tally.goals_met(self, pairs: Int) -> List<Goal> {
  Goal.all.filter(goal => match goal {
    :finish => true
    :catch_half => 2 * @catches >= pairs
    :stay_tidy => @clumps == 0
  })
}

test "catches are worth more each time, until there's a clump" {
  var tally = Tally {}
  feats: List<Feat> = [:caught, :caught, :tumbled, :caught, :player_clumped, :caught]
  expect feats.map(feat => tally.record(feat)) == [200, 250, 100, 300, 0, 200]
  expect tally.points == 1050 and tally.longest_streak == 3
  expect tally.goals_met(8) == [Goal.finish, Goal.catch_half]
  expect tally.goals_met(9) == [Goal.finish]
  expect Tally {}.goals_met(3) == [Goal.finish, Goal.stay_tidy]
}
