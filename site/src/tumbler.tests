import ./cloth { ticks_per_second }
import ./samples { blue_cotton, pink_nylon, red_wool }
import ./vector { Vector }

// Socks 0 and 1 are nylon, 2 and 3 are cotton, and 4 and 5 are wool.
fn with_in_drum(ids: [Int]) -> Tumbler {
  var laundry = Laundry([pink_nylon, blue_cotton, red_wool])
  for id in ids { laundry.put_in_drum(id) }
  Tumbler(laundry, Drum { paddles: 3, speed: 0.6 })
}

fn Tumbler.run(edit self, seconds: Int) -> List<Meeting> {
  var met = List<Meeting>()
  for _ in 0..seconds * ticks_per_second { met.append(@tick()) }
  met
}

// Waits for the nylon sock to drop from the top, and tosses another into its path.
fn Tumbler.intercept_nylon(edit self, id: Int) {
  while not (@cloths[0].is_airborne() and @cloths[0].center().y < -150.0) { _ = @tick() }
  expect @toss(id, Aim.through(Vector(-20.0, -160.0), @cloths[id].fabric))
}

test "a sock that's tossed at its falling partner leaves with it" {
  var tumbler = with_in_drum([0])
  tumbler.intercept_nylon(1)
  expect tumbler.run(1) == [Meeting { outcome: :matched, a: 0, b: 1 }]
  expect tumbler.laundry.ids_in(:vented) == [0, 1] and tumbler.in_flight is none
}

test "a paddle lifts partners that land together, and drops one on the other" {
  id = each(2, 4)
  var tumbler = with_in_drum([id])
  expect tumbler.toss(id + 1, Aim.through(Vector(-200.0, 170.0), tumbler.cloths[id].fabric))
  expect tumbler.run(1).is_empty()
  expect tumbler.run(5) == [Meeting { outcome: :matched, a: id, b: id + 1 }]
}

test "odd socks stay in a clump, which lands as one, until it's fished out" {
  var tumbler = with_in_drum([0])
  tumbler.intercept_nylon(2)
  expect tumbler.run(2) == [Meeting { outcome: :clumped, a: 0, b: 2 }]
  for _ in 0..20 * ticks_per_second {
    _ = tumbler.tick()
    (nylon, cotton) = (tumbler.cloths[0], tumbler.cloths[2])
    expect nylon.touches(cotton) and nylon.is_airborne() == cotton.is_airborne()
  }

  expect tumbler.fish_out() == [0, 2]
  expect tumbler.laundry.ids_in(:drum).is_empty()
}

test "a pair that arrives leaves a clump, and a sock in flight, just as they were" {
  var tumbler = with_in_drum([0])
  tumbler.intercept_nylon(2)
  _ = tumbler.run(2)
  expect tumbler.toss(4, Aim {})
  before = copy tumbler.cloths
  tumbler.add_pair(Pattern { ..red_wool, motif: :dots })
  expect tumbler.laundry.clumps() == [[0, 2], [4], [6]] and not tumbler.cloths[6].is_airborne()
  expect tumbler.laundry.ids_in(:basket) == [1, 3, 5, 7]
  expect tumbler.cloths[..6] == before and tumbler.in_flight == 4
}

test "only one sock is in flight at a time" {
  var tumbler = with_in_drum([])
  expect tumbler.toss(0, Aim {})
  expect not tumbler.toss(2, Aim {})
  _ = tumbler.run(3)
  expect not tumbler.toss(0, Aim {})
  expect tumbler.toss(2, Aim {})
}

test "with no clump, fishing takes one of a pair that's split up, and leaves lone socks" {
  var tumbler = with_in_drum([0, 2, 3])
  expect tumbler.fish_out() == [2]
  expect tumbler.fish_out() == []
}

test "fishing takes the biggest clump, and leaves a smaller one together" {
  var laundry = Laundry([pink_nylon, blue_cotton, red_wool])
  for id in 0..6 { laundry.put_in_drum(id) }
  for (a, b) in [(0, 2), (1, 3), (3, 5)] { laundry.join_clumps(a, b) }
  var tumbler = Tumbler(laundry, Drum { paddles: 3, speed: 0.6 })
  expect tumbler.fish_out() == [1, 3, 5]
  expect tumbler.laundry.clumps() == [[0, 2], [4]]
}

test "nylon that's clumped with cotton no longer rides to the top" {
  var tumbler = with_in_drum([0])
  tumbler.intercept_nylon(2)
  _ = tumbler.run(2)
  var highest = 0.0
  for _ in 0..20 * ticks_per_second {
    _ = tumbler.tick()
    highest = min(highest, tumbler.cloths[0].center().y)
  }

  // By itself it gets above -230, but 42 grams slip at 117 degrees, which is about -130.
  expect -200.0 < highest < -80.0
}
