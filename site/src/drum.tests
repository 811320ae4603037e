const still = Drum { paddles: 4, speed: 0.0 }

test "the middle is clear, and the wall pushes a ball back in" {
  expect still.contact(Vector(50.0, -80.0), 15.0) is none
  contact = still.contact(Vector(300.0, 400.0), 15.0) else panic("it's through the wall")
  expect contact.surface == :wall
  expect contact.resting_place.distance_to(Vector(171.0, 228.0)) < 0.001
}

test "a paddle pushes a ball out by its nearer face, or off its tip" {
  expect (still.contact(Vector(3.0, 270.0), 15.0)?.resting_place.x else 0.0) > 20.0
  expect (still.contact(Vector(-3.0, 270.0), 15.0)?.resting_place.x else 0.0) < -20.0
  expect still.contact(Vector(0.0, 230.0), 15.0)?.resting_place == Vector(0.0, 223.0)
}

test "the paddles turn with the drum" {
  turned = Drum { ..still, turned: 0.5 }
  expect turned.contact(Vector(0.0, 260.0), 15.0) is none
  expect turned.contact(Vector(-125.0, 228.0), 15.0)?.surface == Surface.paddle
}
