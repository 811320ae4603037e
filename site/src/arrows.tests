test "a tap is still a tap if a busy page draws a later frame before it hears of the release" {
  var arrows = Arrows()
  arrows.press(:up, 1000.0)
  expect arrows.aim_at(1300.0).degrees() == 48
  arrows.release(:up, 1150.0)
  expect arrows.aim_at(1300.0).degrees() == 41
}

// Every tenth millisecond of a run leaves the strength halfway between two readings.
test "wherever a run has left a dial, each tap moves it by one as far as its end" {
  (held, tapped, degrees, percent) = each(
    (Arrow.down, Arrow.up, 1, 0),
    (:up, :down, -1, 0),
    (:right, :left, 0, 1),
    (:left, :right, 0, -1),
  )
  for held_ms in 200..1000 by 5 {
    var arrows = Arrows(), now = F64(held_ms)
    arrows.press(held, 0.0)
    arrows.release(held, now)
    for _ in 0..200 {
      before = arrows.aim_at(now)
      arrows.press(tapped, now)
      now += 199.0
      arrows.release(tapped, now)
      after = arrows.aim_at(now)
      expect after.degrees() == (before.degrees() + degrees).clamp(-80, 130)
      expect after.percent() == (before.percent() + percent).clamp(10, 100)
    }
  }
}
