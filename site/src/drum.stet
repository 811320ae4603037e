// The shape of the drum and its paddles. It turns clockwise, so socks rise on the left.
import math { tau }
import ./cloth { tick_seconds }
import ./pattern { Fabric }
import ./vector { Vector }

pub const radius = 300.0

// A paddle is a wedge that stands on the wall.
pub const paddle_height = 62.0
pub const paddle_half_width = 27.0

pub type PaddleCount = Int where 2 <= it <= 6

// `speed` is in radians a second, and `turned` is the first paddle's bearing.
pub data Drum { paddles: PaddleCount, speed: F64, turned: F64 = 0.0, ticks_turning: Int = 0 }

pub fn Drum.turn(edit self) {
  @turned += @speed * tick_seconds
  @ticks_turning += 1
}

pub fn Drum.paddle_bearing(self, paddle: Int) -> F64 { @turned + tau * F64(paddle) / F64(@paddles) }

pub fn Drum.seconds_turning(self) -> F64 { F64(@ticks_turning) * tick_seconds }

// How far a point has come round from the bottom, in radians. It's negative on the way down.
pub fn bearing(point: Vector) -> F64 { (-point.x).atan2(point.y) }

pub fn at_bearing(radians: F64, distance: F64) -> Vector { Vector(0.0, distance).rotated(radians) }

// The bearing at which a sock or a clump of this weight starts to slide off. The top is 180.
pub fn slip_degrees(grams: Size) -> Int {
  // Everything is lifted some way, and nothing is carried over the top.
  claim 80 <= result < 180

  (180 - grams * 3 / 2).clamp(80, 170)
}

pub proof fn heavier_never_slips_later(light: Size, heavy: Size) {
  claim if light <= heavy { slip_degrees(heavy) <= slip_degrees(light) }
}

// Wool slips no higher than the axle, nylon within 20 degrees of the top, and cotton in between.
pub proof fn each_fabric_slips_in_its_place() {
  claim slip_degrees(Fabric.wool.grams) <= 90
  claim 90 < slip_degrees(Fabric.cotton.grams) < 160
  claim slip_degrees(Fabric.nylon.grams) >= 160
}

pub type Surface = wall | paddle
pub data Contact { surface: Surface, resting_place: Vector }

// If a ball of this radius presses into the drum, says what it hit and where it should be.
pub fn Drum.contact(self, center: Vector, girth: F64) -> Contact? {
  reach = radius - girth
  if @pushed_off_paddle(center, girth) is some(pushed) {
    resting_place = pushed.with_length(min(pushed.length(), reach))
    return Contact { surface: :paddle, resting_place }
  }

  if center.length() < reach { return none }
  Contact { surface: :wall, resting_place: center.with_length(reach) }
}

fn Drum.pushed_off_paddle(self, center: Vector, girth: F64) -> Vector? {
  if center.length() < radius - paddle_height - girth { return none }

  // Turn the nearest paddle to the bottom, and mirror the ball onto its right face.
  spacing = tau / F64(@paddles)
  nearest = @turned + ((bearing(center) - @turned) / spacing).round() * spacing
  upright = center.rotated(-nearest)
  pushed = try pushed_off_face(Vector(upright.x.abs(), upright.y), girth)
  Vector(pushed.x.copysign(upright.x), pushed.y).rotated(nearest)
}

fn pushed_off_face(center: Vector, girth: F64) -> Vector? {
  tip = Vector(0.0, radius - paddle_height)
  downhill = Vector(paddle_half_width, paddle_height).with_length(1.0)
  offset = center - tip
  is_past_tip = offset.dot(downhill) < 0.0
  outward = if is_past_tip { offset.with_length(1.0) } else { Vector(downhill.y, -downhill.x) }
  depth = girth - offset.dot(outward)
  if depth > 0.0 { center + outward * depth } else { none }
}
