import ./samples { blue_cotton, pink_nylon, red_wool }

// Each of the joins sticks two socks together. They're numbered from 0 to 5.
fn clumped(joins: [(Int, Int)]) -> Laundry {
  var laundry = Laundry([pink_nylon, blue_cotton, red_wool])
  for id in 0..6 { laundry.put_in_drum(id) }
  for (a, b) in joins { laundry.join_clumps(a, b) }
  laundry
}

fn after_tossing(ids: [Int], in_flight: Int? = none) -> Tosses {
  Tosses { in_flight, so_far: Set.of(ids) }
}

test "a match is a catch only if the tossed sock makes it in flight" {
  matched = Meeting { outcome: :matched, a: 2, b: 3 }
  (in_flight, feat) =
    each((some(2), Feat.caught), (some(3), :caught), (some(5), :tumbled), (none, :tumbled))
  expect feat_of(matched, after_tossing([2, 3, 5], in_flight: in_flight), clumped([])) == feat
}

test "a clump is the player's if any sock in it was tossed, even one that didn't touch" {
  laundry = clumped([(0, 2), (2, 4), (1, 3)])
  clumping = Meeting { outcome: :clumped, a: 2, b: 4 }
  for id in [0, 2, 4] {
    expect feat_of(clumping, after_tossing([id]), laundry) == :player_clumped
  }

  expect feat_of(clumping, after_tossing([]), laundry) == :dryer_clumped
  expect feat_of(clumping, after_tossing([1, 3, 5], in_flight: 5), laundry) == :dryer_clumped
}

test "a clump is the dryer's again once its tossed sock has left, or been fished out" {
  var laundry = clumped([(0, 2), (2, 4)])
  if each(true, false) { laundry.vent_pair(0) } else { laundry.take_back(0) }
  laundry.join_clumps(4, 3)
  clumping = Meeting { outcome: :clumped, a: 3, b: 4 }
  expect feat_of(clumping, after_tossing([0, 1]), laundry) == :dryer_clumped
}

test "a highlight is shown midway between the socks that met" {
  cloths = [0.0, 100.0, 140.0].map(x => Cloth(:wool, Vector(x, 50.0)))
  var tally = Tally {}
  clumping = Meeting { outcome: :clumped, a: 1, b: 2 }
  shown = record(edit tally, [clumping], after_tossing([]), clumped([(1, 2)]), cloths)
  expect shown[0].position.distance_to(Vector(120.0, 50.0)) < 1.0
}

test "in a shift, a sock that sticks to two others at once costs two seconds for each" {
  cloths = List.filled(6, Cloth(:wool, Vector {}))
  met = [2, 4].map(b => Meeting { outcome: :clumped, a: 0, b })
  var tally = Tally {}
  shown =
    record(edit tally, met, after_tossing([0]), clumped([(0, 2), (0, 4)]), cloths, stage: :first)
  expect shown.map(highlight => highlight.seconds) == [-2, -2]
}

test "during a wait, a clump takes nothing even from a catch in the same tick" {
  cloths = List.filled(6, Cloth(:wool, Vector {}))
  met = [Meeting { outcome: :matched, a: 0, b: 1 }, Meeting { outcome: :clumped, a: 2, b: 4 }]
  (tosses, laundry) = (after_tossing([1, 2], in_flight: 1), clumped([(2, 4)]))
  var tally = Tally {}
  shown = record(edit tally, met, tosses, laundry, cloths, stage: :fifth, is_waiting: true)
  expect shown.map(highlight => highlight.seconds) == [1, 0]
  expect tally == Tally { points: 200, catches: 1, longest_streak: 1, clumps: 1 }
}
