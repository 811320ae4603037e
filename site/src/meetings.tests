import ./pattern { Pattern }
import ./samples { blue_cotton, red_wool }
import ./vector { Vector }

fn flying(x: F64) -> Cloth { Cloth { ..Cloth(:cotton, Vector(x, 0.0)), ticks_aloft: 60 } }
fn lying(x: F64) -> Cloth { Cloth(:cotton, Vector(x, 0.0)) }

// Socks 0 and 1 are red wool, and 2 and 3 have the other pattern.
fn after_meeting(cloths: [Cloth], other: Pattern = blue_cotton) -> Laundry {
  var laundry = Laundry([red_wool, other])
  for id in 0..4 { laundry.put_in_drum(id) }
  _ = vent_matches(edit laundry, cloths)
  _ = clump_the_rest(edit laundry, cloths)
  laundry
}

test "partners that touch in the air leave, and those that miss each other stay" {
  laundry = after_meeting([flying(0.0), flying(20.0), flying(-200.0), flying(200.0)])
  expect laundry.ids_in(:vented) == [0, 1]
  expect laundry.clumps() == [[2], [3]]
}

test "nothing happens unless both socks are airborne" {
  laundry = after_meeting([flying(0.0), lying(0.0), lying(0.0), lying(0.0)])
  expect laundry.clumps() == [[0], [1], [2], [3]]
}

test "socks that differ in any one way form a clump" {
  near_miss = each(
    Pattern { ..red_wool, fabric: :cotton },
    Pattern { ..red_wool, motif: :dots },
    Pattern { ..red_wool, ground: :blue },
    Pattern { ..red_wool, trim: :yellow },
  )
  laundry =
    after_meeting([flying(0.0), lying(200.0), flying(20.0), lying(-200.0)], other: near_miss)
  expect laundry.clumps() == [[0, 2], [1], [3]]
}

test "when three meet at once, the pair leaves without the odd one" {
  laundry = after_meeting([flying(0.0), lying(200.0), flying(5.0), flying(10.0)])
  expect laundry.ids_in(:vented) == [2, 3]
  expect laundry.clumps() == [[0], [1]]
}

test "socks that meet in a chain make one clump, and two separate meetings make two" {
  chain = after_meeting([flying(0.0), lying(200.0), flying(40.0), flying(-40.0)])
  expect chain.clumps() == [[0, 2, 3], [1]]
  apart = after_meeting([flying(-100.0), flying(100.0), flying(-80.0), flying(120.0)])
  expect apart.clumps() == [[0, 2], [1, 3]]
}
