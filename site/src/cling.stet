// The forces between socks. Clumps hold together, partners draw each other in, and the rest make
// room.
import ./cloth { Cloth, tick_seconds }
import ./laundry { Laundry, partner }
import ./vector { Vector }

// Partners that are in the air and this close feel each other's static.
const static_range = 90.0
const static_pull = 1100.0

const elbow_room = 46.0
const elbow_push = 700.0

// These are per second: how hard a clump pulls on a straggler, and how soon it moves as one.
const clump_pull = 160.0
const clump_damping = 12.0

pub fn attracts_partner(laundry: Laundry, cloths: [Cloth], id: Int) -> Bool {
  [id, partner(id)].all(sock => laundry.is_in(sock, :drum) and cloths[sock].is_airborne())
    and cloths[id].center().distance_to(cloths[partner(id)].center()) < static_range
}

// A force never makes a sock airborne, or changes what it's made of.
pub spec fn change_only_motion(before: [Cloth], after: [Cloth]) -> Bool {
  after.size == before.size and every id, was in before {
    after[id].ticks_aloft == was.ticks_aloft and after[id].fabric == was.fabric
  }
}

pub fn draw_partners_in(laundry: Laundry, edit cloths: [Cloth]) {
  claim change_only_motion(old cloths, cloths)

  for id in 0..cloths.size {
    if attracts_partner(laundry, cloths, id) {
      gap = cloths[partner(id)].center() - cloths[id].center()
      cloths[id].accelerate(gap.with_length(static_pull))
    }
  }
}

// Spreads out the socks that lie in a heap, so that none is hidden under another.
pub fn make_room(laundry: Laundry, edit cloths: [Cloth]) {
  claim change_only_motion(old cloths, cloths)

  lying = laundry.ids_in(:drum).filter(id => not cloths[id].is_airborne())
  centers = lying.map(id => cloths[id].center())
  for i, id in lying {
    for neighbor in centers {
      away = centers[i] - neighbor
      if away.length() < elbow_room { cloths[id].accelerate(away.with_length(elbow_push)) }
    }
  }
}

pub fn center_of(clump: [Int], cloths: [Cloth]) -> Vector {
  vector.mean(clump.map(id => cloths[id].center()))
}

pub fn hold_together(clump: [Int], edit cloths: [Cloth]) {
  claim change_only_motion(old cloths, cloths)
  claim every id, was in old cloths { clump.has(id) or identical(cloths[id], was) }

  center = center_of(clump, cloths)
  velocity = vector.mean(clump.map(id => cloths[id].velocity()))
  slack = 8.0 + 4.0 * F64(clump.size)
  for id in clump {
    gap = center - cloths[id].center()
    pull = gap.with_length(max(gap.length() - slack, 0.0)) * clump_pull
    lag = velocity - cloths[id].velocity()
    cloths[id].accelerate(pull + lag * clump_damping)
  }
}
