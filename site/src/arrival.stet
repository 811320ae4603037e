// Where a new sock comes into the drum, and how it lies there.
import math { pi, tau }
import ./cloth { Bead, Cloth, flat_shape }
import ./drum { Drum, at_bearing }
import ./pattern { Fabric }
import ./vector { Vector }

// Outside these bearings, in radians, a sock would drop off the wall almost at once.
const earliest_bearing = -1.2
const latest_bearing = 0.6

// The wall between two paddles is split this many ways, and a sock's middle goes on a split.
const parts_of_a_gap = 4

// A sock that lies along the wall, clear of the paddles and as far as it can be from `others`.
pub fn against_wall(fabric: Fabric, turning: Drum, others: [Vector]) -> Cloth {
  claim result.fabric == fabric and result.ticks_aloft == 0

  distance = drum.radius - fabric.girth
  middle = bearings_between_paddles(turning)
      .max_by(bearing => { room_at(at_bearing(bearing, distance), others) })
    else panic("the paddles leave no wall")

  beads = List.filled_by(flat_shape.size, bead => {
    along = length_to(bead) - length_to(flat_shape.size - 1) / 2.0
    position = at_bearing(middle - along / distance, distance)
    Bead { position, velocity: Vector(-position.y, position.x) * turning.speed }
  })

  Cloth { fabric, beads }
}

fn bearings_between_paddles(turning: Drum) -> List<F64> {
  parts = turning.paddles * parts_of_a_gap
  var bearings = List<F64>()
  for part in 0..parts {
    bearing = (turning.turned + tau * F64(part) / F64(parts) + pi) % tau - pi
    is_low = earliest_bearing <= bearing <= latest_bearing
    if is_low and part % parts_of_a_gap != 0 { bearings.push(bearing) }
  }

  bearings
}

fn room_at(place: Vector, others: [Vector]) -> Int {
  var room = 2.0 * drum.radius
  for other in others { room = min(room, place.distance_to(other)) }
  room.to_int_clamped()
}

// How far a bead is from the cuff, along the sock.
fn length_to(bead: Int) -> F64 {
  var length = 0.0
  for i in 1..=bead { length += flat_shape[i].distance_to(flat_shape[i - 1]) }
  length
}
