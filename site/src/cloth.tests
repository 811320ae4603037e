// Drops a sock to the bottom of a drum, and returns the bearing, in degrees, of each place where it
// takes to the air after being lifted, in the next minute.
fn take_offs(fabric: Fabric, paddles: drum.PaddleCount, speed: F64) -> List<Int> {
  var turning = Drum { paddles, speed }
  var sock = Cloth(fabric, Vector(70.0, 200.0))
  var bearings = List<Int>(), was_lifted = false
  for _ in 0..60 * ticks_per_second {
    turning.turned += speed * tick_seconds
    sock.step(turning, fabric.grams)
    if sock.held_bead is not none { was_lifted = true }
    if was_lifted and sock.is_airborne() {
      was_lifted = false
      bearings.push(drum.bearing(sock.center()).to_degrees().to_int_clamped())
    }
  }

  bearings
}

test "wool drops early, cotton later, and nylon near the top" {
  (paddles, speed) = (each(3, 4), each(0.55, 0.7))
  (fabric, low, high) =
    each((Fabric.wool, 80, 115), (Fabric.cotton, 120, 145), (Fabric.nylon, 150, 179))
  bearings = take_offs(fabric, paddles, speed)
  expect bearings.size >= 6
  expect bearings.filter(bearing => bearing < low or bearing > high) == []
}

test "however it's thrown, a sock stays in the drum and in one piece" (
  fabric: Fabric,
  x: i8,
  y: i8,
) {
  var turning = Drum { paddles: 4, speed: 0.7 }
  var sock = Cloth(fabric, Vector {}, velocity: Vector(F64(x), F64(y)) * 9.0, spin: 6.0)
  for _ in 0..2 * ticks_per_second {
    turning.turned += turning.speed * tick_seconds
    sock.step(turning, fabric.grams)
    spine = sock.spine()
    expect spine.all(point => point.length() < drum.radius)
    for i in 1..spine.size { expect spine[i].distance_to(spine[i - 1]) < 40.0 }
  }
}

test "a falling sock is airborne, and one that's lying or riding isn't" {
  var turning = Drum { paddles: 4, speed: 0.6 }
  var sock = Cloth(:cotton, Vector(-90.0, 50.0))
  for tick in 0..3 * ticks_per_second {
    turning.turned += turning.speed * tick_seconds
    sock.step(turning, 32)
    if tick == 30 { expect sock.is_airborne() }
    if tick > 150 or sock.spine().any(point => point.length() > 284.9) {
      expect not sock.is_airborne()
    }
  }
}

test "a cuff or a toe is enough for a touch, whichever sock is asked" {
  // The upper one's toe is 29 or 31 above the lower one's cuff, and their girths add up to 30.
  lower = Cloth(:cotton, Vector {})
  (y, is_touching) = each((-102.0, true), (-104.0, false))
  upper = Cloth(:cotton, Vector(31.0, y))
  expect lower.touches(upper) == is_touching and upper.touches(lower) == is_touching
}

test "socks touch when their widths overlap" {
  wool = Cloth(:wool, Vector {})

  // The toe is 29 left of the heel and 17 below it, and the two girths add up to 30.
  expect wool.touches(Cloth(:nylon, Vector(53.0, 0.0)))
  expect not wool.touches(Cloth(:nylon, Vector(54.0, 0.0)))
}
