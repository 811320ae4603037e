// The game that's on the screen, and everything that the player can do to it.
import ./aim { Aim }
import ./cloth { tick_seconds }
import ./game { Game }
import ./loads { Load }

pub var current = dealt(:warm_up)

// Time that has passed, but doesn't yet add up to a tick.
var spare_seconds = 0.0

fn dealt(load: Load) -> Game { Game(load, Random.below(1_000_000_000)) }

// The game moves in ticks of a fixed length, so that it plays the same at any frame rate.
pub fn advance(seconds: F64) {
  @spare_seconds += seconds
  while @spare_seconds >= tick_seconds {
    @spare_seconds -= tick_seconds
    _ = @current.tick()
  }
}

pub fn start() {
  @current.start()
  focus_drum()
}

pub fn toss(how: Aim) { _ = @current.toss(how) }

pub fn pick(id: Int) {
  @current.pick(id)
  focus_drum()
}

pub fn pick_along(places: Int) { @current.pick_along(places) }

pub fn fish_out() {
  _ = @current.fish_out()
  focus_drum()
}

// During play, Space should toss a sock, and not press whichever button was last clicked.
fn focus_drum() {
  if @current.phase == :running { Window.focus("drum") }
}
