// Paints a whole frame, from back to front.
import browser
import ../aim { Aim }
import ../game { Game }
import ../vector { Vector }
import ./brush { Pen, layer }
import ./dryer
import ./hand
import ./sock

// How many of the drum's units fit across the canvas.
pub const span = 740.0

pub fn paint(pen: Pen, pixels: F64, shown: Game, how: Aim) {
  pen.clear_rect(0, 0, pixels, pixels)
  layer(pen, origin: Vector(pixels, pixels) / 2.0, scale: pixels / span, () => {
    dryer.paint_inside(pen, shown.tumbler.drum)
    paint_socks(pen, shown)
    if shown.phase == :running { paint_player(pen, shown, how) }
    dryer.paint_door(pen)
  })
}

fn paint_socks(pen: Pen, shown: Game) {
  for id in shown.tumbler.laundry.ids_in(:drum) {
    sock.paint(pen, shown.pattern(id), shown.tumbler.cloths[id].spine())
  }
}

fn paint_player(pen: Pen, shown: Game, how: Aim) {
  time = shown.tumbler.drum.seconds_turning()
  held = if shown.can_toss() { shown.in_hand().map(id => shown.pattern(id)) } else { none }
  if held is some(pattern) { hand.paint_arc(pen, how, pattern.fabric, time) }
  hand.paint(pen, how, held, time)
}
