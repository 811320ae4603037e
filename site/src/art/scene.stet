// Paints a whole frame, from back to front.
import browser
import ../game { Game }
import ../vector { Vector }
import ./brush { Pen, layer }
import ./dryer
import ./sock

// How many of the drum's units fit across the canvas.
pub const span = 740.0

pub fn paint(pen: Pen, pixels: F64, shown: Game) {
  pen.clear_rect(0, 0, pixels, pixels)
  layer(pen, origin: Vector(pixels, pixels) / 2.0, scale: pixels / span, () => {
    dryer.paint_inside(pen, shown.tumbler.drum)
    paint_socks(pen, shown)
    dryer.paint_door(pen)
  })
}

fn paint_socks(pen: Pen, shown: Game) {
  for id in shown.tumbler.laundry.ids_in(:drum) {
    sock.paint(pen, shown.pattern(id), shown.tumbler.cloths[id].spine())
  }
}
