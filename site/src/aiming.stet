// Turns the pointer and the arrow keys into an aim.
import ./aim { Aim }
import ./session
import ./steering { Steering }
import ./vector { Vector }

// The aim follows the pointer until an arrow key takes over.
var target: Vector? = none
var arrows = Steering()
var frame_ms = 0.0

live fabric = session.current.in_hand().map(id => session.current.pattern(id).fabric)

pub live current = if @target is some(target) {
  Aim.through(target, @fabric else :cotton)
} else {
  @arrows.aim_at(@frame_ms)
}

pub fn point_at(place: Vector) { @target = place }

pub fn hold(event: KeyEvent) {
  if @arrows.is_down(event.key) { return }
  take_over_from_pointer(event.time_stamp)
  @arrows.press(event.key, event.time_stamp)
}

pub fn release(event: KeyEvent) { @arrows.release(event.key, event.time_stamp) }

pub fn steer(now_ms: F64) {
  if @arrows.is_running(now_ms) { take_over_from_pointer(@frame_ms) }
  @frame_ms = now_ms
}

fn take_over_from_pointer(since_ms: F64) {
  if @target is none { return }
  pointed = @current
  @arrows.go_on_from(pointed, since_ms)
  @target = none
}

// A key that's let go in another window is never reported.
task release_keys_on_leaving {
  loop {
    await Window.wait_for(["blur"])
    @arrows.release_all(@frame_ms)
  }
}
