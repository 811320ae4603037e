// How the arrow keys move an aim. It goes by the times of their events, in milliseconds, so it's
// the same at any frame rate, and even if a frame is drawn before an earlier event is heard of.
import ./aim { Aim }

// An arrow moves its dial by one as it goes down, and starts to run after this long.
const tap_ms = 200.0
const degrees_per_second = 70.0
const strength_per_second = 0.5

pub type Steering {
  // The aim as it was at `settled_ms`.
  settled: Aim = Aim {},
  settled_ms: F64 = 0.0,
  // When each arrow that's down starts to run.
  runs_from: Map<Text, F64> = Map(),
}

pub fn Steering.new() -> Steering { Steering {} }

pub fn Steering.is_down(self, key: Str) -> Bool { @runs_from.has(key) }

pub fn Steering.is_running(self, now_ms: F64) -> Bool {
  @runs_from.any((_, start_ms) => start_ms < now_ms)
}

pub fn Steering.aim_at(self, now_ms: F64) -> Aim {
  turned(@settled, degrees_per_second, strength_per_second, key => {
    start_ms = @runs_from.get(key) else return 0.0
    max(now_ms - max(start_ms, @settled_ms), 0.0) / 1000.0
  })
}

pub fn Steering.go_on_from(edit self, start: Aim, now_ms: F64) {
  @settled = start
  @settled_ms = now_ms
}

pub fn Steering.press(edit self, key: Str, now_ms: F64) {
  @go_on_from(turned(@aim_at(now_ms), 1.0, 0.01, other => F64(Int(other == key))), now_ms)
  @runs_from[key] = now_ms + tap_ms
}

pub fn Steering.release(edit self, key: Str, now_ms: F64) {
  if not @is_down(key) { return }
  @go_on_from(@aim_at(now_ms), now_ms)
  _ = @runs_from.swap_remove(key)
}

pub fn Steering.release_all(edit self, now_ms: F64) {
  for key in @runs_from.keys() { @release(key, now_ms) }
}

// `steps` gives how many steps of this size each arrow takes. Socks are tossed to the left, so the
// left arrow tosses harder.
fn turned(start: Aim, degrees: F64, strength: F64, steps: fn(Str) -> F64) -> Aim {
  Aim.nearest(
    start.angle + (steps("ArrowUp") - steps("ArrowDown")) * degrees,
    start.strength + (steps("ArrowLeft") - steps("ArrowRight")) * strength,
  )
}
