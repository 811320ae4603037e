test "a new sock lies along the wall, off the paddles, and stays down while it's seen to come in" (
  fabric: Fabric,
  turn: u16,
  crowd: [(i8, i8); 3],
) {
  var turning = Drum { paddles: 4, speed: each(0.55, 0.7), turned: F64(turn) / 100.0 }
  others = crowd.map(((x, y)) => Vector(F64(x), F64(y)) * 2.0)
  var sock = against_wall(fabric, turning, others)
  for point in sock.spine() {
    expect (point.length() + fabric.girth - drum.radius).abs() < 0.001
    expect turning.contact(point, fabric.girth + 0.5)?.surface == drum.Surface.wall
  }

  for _ in 0..cloth.ticks_per_second / 3 {
    turning.turn()
    sock.step(turning, fabric.grams)
    expect not sock.is_airborne()
  }
}

test "a new sock keeps away from a heap" {
  turning = Drum { paddles: 4, speed: 0.55, turned: F64(each(0..16)) / 10.0 }
  heap = at_bearing(each(-1.0, 0.0, 1.0), 280.0)

  // A sock is about 90 long, so these two can't touch.
  expect against_wall(:wool, turning, [heap]).center().distance_to(heap) > 130.0
}
