// How the arrow keys move an aim. It goes by the times of their events, in milliseconds, so it's
// the same at any frame rate, and even if a frame is drawn before an earlier event is heard of.
import ./aim { Aim }

// `angle` and `strength` say which way an arrow turns each dial. Socks are tossed to the left, so
// the left arrow tosses harder.
pub table Arrow | key: Str     | angle: F64 | strength: F64 {
  up            | "ArrowUp"    | 1.0        | 0.0
  down          | "ArrowDown"  | -1.0       | 0.0
  left          | "ArrowLeft"  | 0.0        | 1.0
  right         | "ArrowRight" | 0.0        | -1.0
}

pub fn Arrow.for_key(key: Str) -> Arrow? { Arrow.all.first_where(arrow => arrow.key == key) }

// An arrow moves its dial by one as it goes down, and starts to run after `tap_ms`.
const tap_ms = 200.0
const degrees_per_tap = 1.0
const strength_per_tap = 0.01
const degrees_per_second = 70.0
const strength_per_second = 0.5

// The arrows that are down, and the aim that they're moving.
pub type Arrows {
  // The aim as it was at `settled_ms`.
  settled: Aim = Aim {},
  settled_ms: F64 = 0.0,
  // When each arrow that's down starts to run.
  runs_from: Map<Arrow, F64> = Map(),
}

pub fn Arrows.new() -> Arrows { Arrows {} }

pub fn Arrows.is_down(self, arrow: Arrow) -> Bool { @runs_from.has(arrow) }

pub fn Arrows.is_running(self, now_ms: F64) -> Bool {
  @runs_from.any((_, start_ms) => start_ms < now_ms)
}

// Opposite arrows cancel out before a dial is stopped at its end.
pub fn Arrows.aim_at(self, now_ms: F64) -> Aim {
  var angle_seconds = 0.0, strength_seconds = 0.0
  for arrow, start_ms in @runs_from {
    seconds_run = max(now_ms - max(start_ms, @settled_ms), 0.0) / 1000.0
    angle_seconds += arrow.angle * seconds_run
    strength_seconds += arrow.strength * seconds_run
  }

  turned(@settled, angle_seconds * degrees_per_second, strength_seconds * strength_per_second)
}

pub fn Arrows.go_on_from(edit self, start: Aim, now_ms: F64) {
  @settled = start
  @settled_ms = now_ms
}

pub fn Arrows.press(edit self, arrow: Arrow, now_ms: F64) {
  tapped = turned(@aim_at(now_ms), arrow.angle * degrees_per_tap, arrow.strength * strength_per_tap)
  @go_on_from(tapped, now_ms)
  @runs_from[arrow] = now_ms + tap_ms
}

pub fn Arrows.release(edit self, arrow: Arrow, now_ms: F64) {
  if not @is_down(arrow) { return }
  @go_on_from(@aim_at(now_ms), now_ms)
  _ = @runs_from.swap_remove(arrow)
}

pub fn Arrows.release_all(edit self, now_ms: F64) {
  for arrow in @runs_from.keys() { @release(arrow, now_ms) }
}

fn turned(start: Aim, degrees: F64, strength: F64) -> Aim {
  Aim.nearest(start.angle + degrees, start.strength + strength)
}
