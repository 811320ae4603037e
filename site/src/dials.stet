// The aim that the dryer's two dials show. It follows the pointer until an arrow key takes over.
import ./aim { Aim }
import ./arrows { Arrow, Arrows }
import ./session
import ./vector { Vector }

// Where the pointer is, unless the arrows have taken over.
var target: Vector? = none
var arrow_keys = Arrows()
var frame_ms = 0.0

live fabric = session.current.in_hand().map(id => session.current.pattern(id).fabric)

pub live current = if @target is some(target) {
  Aim.through(target, @fabric else :cotton)
} else {
  @arrow_keys.aim_at(@frame_ms)
}

pub fn point_at(place: Vector) { @target = place }

pub fn press(arrow: Arrow, now_ms: F64) {
  if @arrow_keys.is_down(arrow) { return }
  take_over_from_pointer(now_ms)
  @arrow_keys.press(arrow, now_ms)
}

pub fn release(arrow: Arrow, now_ms: F64) { @arrow_keys.release(arrow, now_ms) }

// Each frame calls this, so that a dial is seen to run while its arrow is held.
pub fn advance_to(now_ms: F64) {
  if @arrow_keys.is_running(now_ms) { take_over_from_pointer(@frame_ms) }
  @frame_ms = now_ms
}

fn take_over_from_pointer(since_ms: F64) {
  if @target is none { return }
  pointed = @current
  @arrow_keys.go_on_from(pointed, since_ms)
  @target = none
}

// A key that's let go in another window is never reported.
task release_keys_on_leaving {
  loop {
    await Window.wait_for(["blur"])
    @arrow_keys.release_all(@frame_ms)
  }
}
