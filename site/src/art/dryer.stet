// Paints the dryer: the inside of its drum, and the door's frame around that.
import browser
import math { pi, tau }
import ../drum { Drum, at_bearing, paddle_half_width, paddle_height, radius }
import ../pattern { Fabric }
import ../vector { Vector }
import ./brush { Pen, circle, disc, ink, label, layer, line, outline, polygon, ring }

pub const door_radius = 358.0

const axle = Vector {}
const vent_radius = 52.0

pub fn paint_inside(pen: Pen, turning: Drum) {
  lamp = pen.create_radial_gradient(-40, -110, 20, 0, 0, radius)
  lamp.add_color_stop(0, "#8193ad")
  lamp.add_color_stop(0.7, "#52627f")
  lamp.add_color_stop(1, "#333e58")
  pen.fill_style = lamp
  circle(pen, axle, radius + 4.0)
  pen.fill()
  layer(pen, turn: turning.turned, () => paint_perforations(pen))
  paint_vent(pen, turning.turned * -9.0)
  for paddle in 0..turning.paddles {
    layer(pen, turn: turning.paddle_bearing(paddle), () => paint_paddle(pen))
  }
}

// Each ring of holes is one dotted line, which is far quicker than painting every hole.
fn paint_perforations(pen: Pen) {
  for groove in [96.0, 216.0] {
    ring(pen, axle, groove, 5.0, "#1d223324")
    ring(pen, axle, groove + 3.5, 2.0, "#ffffff1a")
  }

  pen.line_cap = :round
  for (distance, holes) in [(126.0, 24), (156.0, 30), (186.0, 36), (248.0, 48), (276.0, 54)] {
    pen.set_line_dash([0.0, tau * distance / F64(holes)])
    ring(pen, axle, distance, 6.5, "#1d223348")
  }
}

fn paint_vent(pen: Pen, fan_turn: F64) {
  disc(pen, axle, vent_radius, "#3a2430")
  disc(pen, axle, vent_radius - 9.0, "#c9643a")
  for blade in 0..5 {
    layer(pen, turn: fan_turn + tau * F64(blade) / 5.0, () => {
      polygon(pen, [axle, Vector(44.0, -22.0), Vector(46.0, 16.0)], "#3a2430")
    })
  }

  for grille in [20.0, 36.0] { ring(pen, axle, grille, 2.5, "#93a2ba") }
  ring(pen, axle, vent_radius, 7.0, "#a5b3c9")
  disc(pen, axle, 8.0, "#a5b3c9")
}

fn paint_paddle(pen: Pen) {
  tip = Vector(0.0, radius - paddle_height)
  (left, right) = (Vector(-paddle_half_width, radius), Vector(paddle_half_width, radius))
  pen.line_join = :round
  polygon(pen, [left, tip, right], "#dfe8f2")
  outline(pen, 4.0, "#dfe8f2")
  polygon(pen, [Vector(0.0, radius), tip, right], "#a3b2c9")
}

pub fn paint_door(pen: Pen) {
  chrome = pen.create_conic_gradient(0.5, 0, 0)
  for stop in 0..=8 {
    chrome.add_color_stop(F64(stop) / 8.0, if stop % 2 == 0 { "#b4c0cf" } else { "#fafcff" })
  }

  ring(pen, Vector(0.0, 6.0), door_radius - 10.0, 22.0, "#0002")
  circle(pen, axle, (radius + door_radius) / 2.0 + 2.0)
  pen.line_width = door_radius - radius - 4.0
  pen.stroke_style = chrome
  pen.stroke()
  ring(pen, axle, radius + 7.0, 14.0, ink)
  ring(pen, axle, door_radius - 4.0, 3.0, "#fff9")
  ring(pen, axle, door_radius, 3.0, ink)
  paint_handle(pen)
  for fabric in Fabric.all { paint_drop_mark(pen, fabric) }
}

fn paint_handle(pen: Pen) {
  pen.line_cap = :round
  pen.begin_path()
  pen.arc(0, 0, radius + 36.0, -0.62, -0.2)
  outline(pen, 24.0, ink)
  outline(pen, 18.0, "#e4573d")
}

// Marks the place where a lone sock of this fabric slips off.
fn paint_drop_mark(pen: Pen, fabric: Fabric) {
  bearing = F64(drum.slip_degrees(fabric.grams)).to_radians()
  layer(pen, origin: at_bearing(bearing, radius), turn: bearing - pi, () => {
    polygon(pen, [Vector(0.0, -1.0), Vector(-9.0, -13.0), Vector(9.0, -13.0)], "#ffd23f")
    label(pen, fabric.name.upper_ascii(), Vector(0.0, -32.0), 19, ink)
  })
}
