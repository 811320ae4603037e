// A notice goes at the first half of a double click or tap, so the second half lands on the drum,
// where it mustn't toss a sock. The browser's own count of clicks is no help, since a finger's
// arrives after the toss.
import ./vector { Vector }

// The two halves are within this time and distance of each other.
const longest_gap_ms = 800.0
const widest_gap_pixels = 40.0

// The place is measured from the window's top left corner.
data Click { place: Vector, time_ms: F64 }

var last_on_notice: Click? = none

pub fn note_on_notice(event: PointerEvent) {
  @last_on_notice = Click { place: place_of(event), time_ms: event.time_stamp }
}

pub fn is_meant_for_notice(event: PointerEvent) -> Bool {
  first = @last_on_notice else return false
  event.time_stamp - first.time_ms < longest_gap_ms
    and first.place.distance_to(place_of(event)) < widest_gap_pixels
}

fn place_of(event: PointerEvent) -> Vector { Vector(event.client_x, event.client_y) }
