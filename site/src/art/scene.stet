// Paints a whole frame, from back to front.
import browser
import ../aim { Aim }
import ../cling
import ../flourishes { Flourish }
import ../game { Game }
import ../laundry { partner }
import ../tumbler { Tumbler }
import ../vector { Vector }
import ./brush { Pen, layer }
import ./dryer
import ./effects
import ./hand
import ./sock

// How many of the drum's units fit across the canvas.
pub const span = 740.0

pub fn paint(pen: Pen, pixels: F64, shown: Game, how: Aim, flourishes: [Flourish]) {
  pen.clear_rect(0, 0, pixels, pixels)
  layer(pen, origin: Vector(pixels, pixels) / 2.0, scale: pixels / span, () => {
    dryer.paint_inside(pen, shown.tumbler.drum)
    paint_lint(pen, shown.tumbler)
    paint_socks(pen, shown, flourishes)
    paint_static(pen, shown.tumbler)
    if shown.phase == :running { paint_player(pen, shown, how) }
    dryer.paint_door(pen)
    for flourish in flourishes { effects.paint_flourish(pen, flourish) }
  })
}

// A sock has a bright edge while it's airborne, since that's when it can cling.
fn paint_socks(pen: Pen, shown: Game, flourishes: [Flourish]) {
  for id in shown.tumbler.laundry.ids_in(:drum) {
    cloth = shown.tumbler.cloths[id]
    if cloth.is_airborne() {
      sock.paint(pen, shown.pattern(id), cloth.spine(), edge: "#b8f1ff", edge_width: 3.5)
    } else {
      offset = effects.way_to_slide(id, flourishes)
      sock.paint(pen, shown.pattern(id), cloth.spine().map(point => point + offset))
    }
  }
}

fn paint_lint(pen: Pen, shown: Tumbler) {
  for clump in shown.laundry.stuck_clumps() {
    effects.paint_lint(
      pen,
      cling.center_of(clump, shown.cloths),
      clump.size,
      shown.drum.seconds_turning(),
    )
  }
}

fn paint_static(pen: Pen, shown: Tumbler) {
  for id in 0..shown.cloths.size by 2 {
    if not cling.attracts_partner(shown.laundry, shown.cloths, id) { continue }
    (from, to) = (shown.cloths[id].center(), shown.cloths[partner(id)].center())
    effects.paint_static(pen, from, to, shown.drum.seconds_turning())
  }
}

fn paint_player(pen: Pen, shown: Game, how: Aim) {
  time = shown.tumbler.drum.seconds_turning()
  held = if shown.can_toss() { shown.in_hand().map(id => shown.pattern(id)) } else { none }
  if held is some(pattern) { hand.paint_arc(pen, how, pattern.fabric, time) }
  hand.paint(pen, how, held, time)
}
