// The game that's on the screen, and everything that the player can do to it.
import ./cloth { tick_seconds }
import ./game { Game }
import ./loads { Load }

pub var current = dealt(:ski_trip)

// Time that has passed, but doesn't yet add up to a tick.
var spare_seconds = 0.0

fn dealt(load: Load) -> Game { Game(load, Random.below(1_000_000_000)) }

// The game moves in ticks of a fixed length, so that it plays the same at any frame rate.
pub fn advance(seconds: F64) {
  @spare_seconds += seconds
  while @spare_seconds >= tick_seconds {
    @spare_seconds -= tick_seconds
    _ = @current.tick()
  }
}
