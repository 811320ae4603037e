import ./samples { blue_cotton, pink_nylon, red_wool }

fn all_in_drum() -> Laundry {
  var laundry = Laundry([red_wool, blue_cotton, pink_nylon])
  for id in 0..6 { laundry.put_in_drum(id) }
  laundry
}

test "each pattern is dealt as one pair, even if it's asked for twice" {
  laundry = Laundry([red_wool, blue_cotton, red_wool])
  expect laundry.socks.map(sock => sock.pattern) == [red_wool, red_wool, blue_cotton, blue_cotton]
  expect laundry.ids_in(:basket) == [0, 1, 2, 3]
  expect laundry.clumps().is_empty()
}

test "a pattern that has left can come again, as a pair of its own" {
  var laundry = all_in_drum()
  laundry.vent_pair(0)
  expect laundry.has_in_play(blue_cotton) and not laundry.has_in_play(red_wool)
  laundry.add_pair(red_wool)
  expect laundry.ids_in(:vented) == [0, 1] and laundry.ids_in(:basket) == [6, 7]
  expect laundry.has_in_play(red_wool)
}

test "sticking two socks together joins the whole of their clumps" {
  var laundry = all_in_drum()
  expect not laundry.has_stuck_clump()
  laundry.join_clumps(0, 2)
  laundry.join_clumps(3, 5)
  expect laundry.clumps() == [[0, 2], [1], [3, 5], [4]]
  expect laundry.has_stuck_clump() and laundry.stuck_clumps() == [[0, 2], [3, 5]]
  laundry.join_clumps(5, 2)
  expect laundry.clumps() == [[0, 2, 3, 5], [1], [4]]
}

test "a pair that leaves takes nothing else along" {
  var laundry = all_in_drum()
  laundry.join_clumps(0, 2)
  laundry.join_clumps(0, 4)
  laundry.vent_pair(1)
  expect laundry.ids_in(:vented) == [0, 1]
  expect laundry.clumps() == [[2, 4], [3], [5]]
}

test "a sock that's taken back doesn't rejoin its old clump" {
  var laundry = all_in_drum()
  laundry.join_clumps(0, 2)
  laundry.take_back(0)
  laundry.put_in_drum(0)
  expect laundry.clumps().size == 6
}
