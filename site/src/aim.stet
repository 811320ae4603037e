// The angle and strength of a toss, and the arc that they give.
import ./cloth { Bead, ticks_per_second }
import ./drum
import ./pattern { Fabric }
import ./vector { Vector }

// Where a sock leaves the player's hand.
pub const hand = Vector(150.0, 70.0)

const top_speed = 1100.0

// A toss that's aimed at a point gets there in this many ticks.
const ticks_to_target = ticks_per_second * 6 / 10

// The angle is in degrees: 0 is level and to the left, and 90 is straight up.
pub type Angle = F64 where -80.0 <= it <= 130.0
pub type Strength = F64 where 0.1 <= it <= 1.0
pub data Aim { angle: Angle = 40.0, strength: Strength = 0.7 }

// The nearest aim that an arm can manage.
pub fn Aim.nearest(angle: F64, strength: F64) -> Aim {
  Aim { angle: angle.clamp(-80.0, 130.0), strength: strength.clamp(0.1, 1.0) }
}

// The aim whose arc passes through a point, or comes as near as it can.
pub fn Aim.through(target: Vector, fabric: Fabric) -> Aim {
  // Where a toss ends up is linear in its velocity, so two trial tosses are enough to solve for it.
  dropped = after_flight(Vector {}, fabric)
  reach = after_flight(Vector(1.0, 0.0), fabric).x - dropped.x
  velocity = (target - dropped) / reach
  Aim.nearest((-velocity.y).atan2(-velocity.x).to_degrees(), velocity.length() / top_speed)
}

fn after_flight(velocity: Vector, fabric: Fabric) -> Vector {
  var bead = Bead { position: hand, velocity }
  for _ in 0..ticks_to_target { bead.fly(fabric) }
  bead.position
}

// What the dials read.
pub fn Aim.degrees(self) -> Int { reading(@angle) }
pub fn Aim.percent(self) -> Int { reading(@strength * 100.0) }

// A dial can stop halfway between two readings. It then has to round up, whatever its sign and a
// float's last digit, or a tap could seem to move it by two, or not at all.
fn reading(exact: F64) -> Int { (exact + 1e-9).round().to_int_clamped() }

pub fn Aim.velocity(self) -> Vector {
  Vector(-top_speed * @strength, 0.0).rotated(@angle.to_radians())
}

// Where the middle of a sock would be at each tick, until it reaches the wall.
pub fn Aim.arc(self, fabric: Fabric) -> List<Vector> {
  var bead = Bead { position: hand, velocity: @velocity() }
  var points = List<Vector>()
  while bead.position.length() < drum.radius - fabric.girth {
    points.push(bead.position)
    bead.fly(fabric)
  }

  points
}
