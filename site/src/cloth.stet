// How one floppy sock moves. It's a chain of beads from cuff to toe, which faintly remembers its
// shape.
import ./drum { Drum }
import ./pattern { Fabric }
import ./vector { Vector }

pub const ticks_per_second = 120
pub const tick_seconds = 1.0 / F64(ticks_per_second)

const gravity = 520.0
const toss_spin = -5.0

// The beads of a sock that's laid out flat, around their center. The fourth is the heel.
pub const flat_shape: List<Vector> = [
  Vector(8.0, -42.0), Vector(8.0, -23.0), Vector(8.0, -4.0),
  Vector(6.0, 14.0), Vector(-7.0, 24.0), Vector(-23.0, 31.0),
]

// These are the shares of a bend that's undone, and of a slide that's lost, in each tick.
const stiffness = 0.012
const friction = 0.025

// A sock that skips off the drum for less than this isn't airborne.
const ticks_to_take_off = 10

// Static holds anything this light to the bare wall.
const clinging_grams = 10

// How fast a level paddle tips a sock toward the middle.
const tipping_speed = 150.0

pub data Bead { position: Vector, velocity: Vector }

// Moves a bead through the air for one tick.
pub fn Bead.fly(edit self, fabric: Fabric) {
  @velocity += (Vector(0.0, gravity) - @velocity * fabric.drag) * tick_seconds
  @position += @velocity * tick_seconds
}

pub data Cloth {
  fabric: Fabric,
  beads: List<Bead>,
  // The bead by which the drum is carrying the sock, if it is.
  held_bead: Int? = none,
  // How long it's been since the sock, or any of its clump, touched the drum.
  ticks_aloft: Int = 0,
}

// A flat sock. Its `spin` is in radians a second.
pub fn Cloth.new(
  fabric: Fabric,
  center: Vector,
  velocity: Vector = Vector {},
  spin: F64 = 0.0,
) -> Cloth {
  beads = flat_shape.map(offset => Bead {
    position: center + offset,
    velocity: velocity + Vector(-offset.y, offset.x) * spin,
  })

  Cloth { fabric, beads }
}

// A sock that leaves the hand is nowhere near the drum, so it's airborne from the first.
pub fn Cloth.tossed(fabric: Fabric, center: Vector, velocity: Vector) -> Cloth {
  Cloth {
    ..Cloth(fabric, center, velocity: velocity, spin: toss_spin),
    ticks_aloft: ticks_to_take_off,
  }
}

pub fn Cloth.spine(self) -> List<Vector> { @beads.map(bead => bead.position) }

pub fn Cloth.center(self) -> Vector { vector.mean(@spine()) }
pub fn Cloth.velocity(self) -> Vector { vector.mean(@beads.map(bead => bead.velocity)) }

// Applies an acceleration for one tick.
pub fn Cloth.accelerate(edit self, acceleration: Vector) {
  for edit bead in @beads { bead.velocity += acceleration * tick_seconds }
}

pub fn Cloth.is_airborne(self) -> Bool {
  claim result == (12 * @ticks_aloft >= ticks_per_second)

  @ticks_aloft >= ticks_to_take_off
}

pub spec fn Cloth.is_clear_of(self, turning: Drum) -> Bool {
  @held_bead is none
    and every bead in @beads { turning.contact(bead.position, @fabric.girth) is none }
}

pub fn Cloth.touches(self, other: Cloth) -> Bool {
  // Any part of one will do, against any part of the other.
  claim result == any mine in @beads {
    any theirs in other.beads {
      mine.position.distance_to(theirs.position) <= @fabric.girth + other.fabric.girth
    }
  }

  reach = @fabric.girth + other.fabric.girth
  @beads.any(mine => other.beads.any(theirs => mine.position.distance_to(theirs.position) <= reach))
}

// Moves the sock for one tick, in which the drum has already turned.
pub fn Cloth.step(edit self, turning: Drum, clump_grams: Size) {
  claim @ticks_aloft == 0 or (@ticks_aloft == old @ticks_aloft + 1 and @is_clear_of(turning))
  claim @fabric == old @fabric

  before = @spine()
  for edit bead in @beads { bead.fly(@fabric) }
  @recall_shape()
  for _ in 0..3 {
    @tighten_links()
    if @held_bead is some(held) {
      @beads[held].position = before[held].rotated(turning.speed * tick_seconds)
    }
  }

  is_touching = @rub_against(turning, before)
  @ticks_aloft = if is_touching or @held_bead is not none { 0 } else { @ticks_aloft + 1 }
  for i in 0..@beads.size {
    @beads[i].velocity = (@beads[i].position - before[i]) / tick_seconds
  }

  if @ticks_aloft == 0 { @hold_or_slip(turning, clump_grams) }
}

// Eases the beads toward the flat shape, which is turned to fit them as well as it can.
fn Cloth.recall_shape(edit self) {
  center = @center()
  var along = 0.0, across = 0.0
  for i, bead in @beads {
    along += flat_shape[i].dot(bead.position - center)
    across += flat_shape[i].cross(bead.position - center)
  }

  tilt = across.atan2(along)
  for i, offset in flat_shape {
    @beads[i].position = @beads[i].position.toward(center + offset.rotated(tilt), stiffness)
  }
}

fn Cloth.tighten_links(edit self) {
  for i in 1..@beads.size {
    link = @beads[i].position - @beads[i - 1].position
    stretch = link - link.with_length(flat_shape[i].distance_to(flat_shape[i - 1]))
    @beads[i - 1].position += stretch / 2.0
    @beads[i].position -= stretch / 2.0
  }
}

// Keeps the beads inside the drum, which drags on those that touch it. Returns whether any did.
fn Cloth.rub_against(edit self, turning: Drum, before: [Vector]) -> Bool {
  claim identical(self, Cloth { ..old self, beads: @beads })
  claim result or every bead in @beads { turning.contact(bead.position, @fabric.girth) is none }

  var is_touching = false
  for i in 0..@beads.size {
    contact = turning.contact(@beads[i].position, @fabric.girth) else continue
    carried = before[i].rotated(turning.speed * tick_seconds)
    @beads[i].position = contact.resting_place.toward(carried, friction)
    is_touching = true
  }

  is_touching
}

// The drum takes hold of a sock on the rising side, and lets go at the bearing for its weight.
fn Cloth.hold_or_slip(edit self, turning: Drum, clump_grams: Size) {
  slip = F64(drum.slip_degrees(clump_grams)).to_radians()
  if @held_bead is some(held) {
    if drum.bearing(@beads[held].position) >= slip { @slip_off(slip) }
    return
  }

  // The margin is more than a sock's length, so one that's just slipped isn't caught by its tail.
  last_chance = slip - 0.45
  @held_bead = @beads.find_where(bead => {
    contact = turning.contact(bead.position, @fabric.girth + 0.5) else return false
    (contact.surface == :paddle or clump_grams <= clinging_grams)
      and 0.0 < drum.bearing(bead.position) < last_chance
  })
}

// The push keeps a sock that slips early from just dribbling down the wall.
fn Cloth.slip_off(edit self, bearing: F64) {
  @held_bead = none
  for edit bead in @beads { bead.velocity.x += tipping_speed * bearing.sin().powi(4) }
}
