// Turns the pointer and the arrow keys into an aim.
import ./aim { Aim }
import ./session
import ./vector { Vector }

const degrees_per_second = 70.0
const strength_per_second = 0.5

// The aim follows the pointer until an arrow key takes over.
var target: Vector? = none
var steered = Aim {}
var held_keys = Set<Text>()

live fabric = session.current.in_hand().map(id => session.current.pattern(id).fabric)

pub live current = if @target is some(target) {
  Aim.through(target, @fabric else :cotton)
} else {
  @steered
}

pub fn point_at(place: Vector) { @target = place }

// A press moves its dial by one at once, since it may be over before the next frame.
pub fn hold(key: Str) {
  if @held_keys.has(key) { return }
  @held_keys.add(key)
  turn_dials(Set.of([Text(key)]), 1.0, 0.01)
}

pub fn release(key: Str) { @held_keys.swap_remove(key) }

pub fn steer(seconds: F64) {
  if @held_keys.is_empty() { return }
  turn_dials(@held_keys, degrees_per_second * seconds, strength_per_second * seconds)
}

// Socks are tossed to the left, so the left arrow tosses harder.
fn turn_dials(keys: Set<Text>, degrees: F64, strength: F64) {
  @steered = Aim.nearest(
    @current.angle + axis(keys, "ArrowDown", "ArrowUp") * degrees,
    @current.strength + axis(keys, "ArrowRight", "ArrowLeft") * strength,
  )
  @target = none
}

fn axis(keys: Set<Text>, less: Str, more: Str) -> F64 {
  (if keys.has(more) { 1.0 } else { 0.0 }) - (if keys.has(less) { 1.0 } else { 0.0 })
}

// A key that's let go in another window is never reported.
task release_keys_on_leaving {
  loop {
    await Window.wait_for(["blur"])
    @held_keys = Set<Text>()
  }
}
