// Paints the player's rubber glove, the sock that it holds, and the arc that a toss would take.
import browser
import ../aim { Aim, hand }
import ../cloth { flat_shape }
import ../pattern { Fabric, Pattern }
import ../vector { Vector }
import ./brush { Pen, disc, ink, layer, line }
import ./sock

const rubber = "#ff7fae"

// Where the fingers pinch a sock's cuff.
const pinch = hand + Vector(12.0, -52.0)

// The glove is a few thick lines, which are measured from the pinch.
const glove: List<(List<Vector>, F64)> = [
  ([Vector(70.0, -4.0), Vector(150.0, 26.0)], 36.0),
  ([Vector(48.0, -14.0), Vector(62.0, -8.0)], 44.0),
  ([Vector(54.0, -28.0), Vector(36.0, -50.0), Vector(22.0, -55.0)], 12.0),
  ([Vector(44.0, -26.0), Vector(18.0, -40.0), Vector(0.0, -37.0)], 13.0),
  ([Vector(40.0, -22.0), Vector(10.0, -23.0), Vector(-4.0, -5.0)], 14.0),
  ([Vector(48.0, 2.0), Vector(24.0, 10.0), Vector(6.0, 5.0)], 15.0),
]

// The dots march along the arc as `time` passes.
pub fn paint_arc(pen: Pen, how: Aim, fabric: Fabric, time: F64) {
  arc = how.arc(fabric)
  first = (time * 14.0).to_int_clamped(0) % 6
  for i in first..arc.size by 6 {
    nearness = 1.0 - F64(i) / F64(arc.size)
    disc(pen, arc[i], 2.5 + 2.5 * nearness, "rgb(255 244 200 / {0.25 + 0.7 * nearness})")
  }
}

pub fn paint(pen: Pen, how: Aim, held: Pattern?, time: F64) {
  if held is some(pattern) { sock.paint(pen, pattern, dangling(time)) }
  pen.line_cap = :round
  pen.line_join = :round
  layer(pen, origin: pinch, turn: how.angle.to_radians() * 0.25, () => {
    for (points, width) in glove { line(pen, points, width + 5.0, ink) }
    for (points, width) in glove { line(pen, points, width, rubber) }
    line(pen, [Vector(62.0, -22.0), Vector(80.0, -10.0), Vector(140.0, 12.0)], 4.0, "#fff7")
  })
}

// A sock that sways in the dryer's draft, and more so toward its toe.
fn dangling(time: F64) -> List<Vector> {
  List.filled_by(flat_shape.size, i => {
    hand + flat_shape[i] + Vector((time * 3.0 - F64(i) * 0.5).sin() * F64(i), 0.0)
  })
}
