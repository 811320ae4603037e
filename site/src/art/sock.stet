// Paints a sock along its spine, however that's bent.
import browser
import math { pi }
import ../pattern { Fabric, Motif, Pattern }
import ../vector { Vector }
import ./brush { Pen, disc, ink, layer, line, polygon }

// The middle of a sock, from cuff to toe. A place on it is given by `along`, which runs from 0 to
// 1, and `across`, which runs from -1 to 1 on the heel's side.
type Tube { points: List<Vector>, girth: F64 }

const heel_along = 0.6

fn Tube.segment(self, along: F64) -> (Vector, Vector, F64) {
  steps = along * F64(@points.size - 1)
  i = steps.floor().to_int_clamped(0, @points.size - 2)
  (@points[i], @points[i + 1], steps - F64(i))
}

fn Tube.at(self, along: F64, across: F64 = 0.0) -> Vector {
  (from, to, fraction) = @segment(along)
  sideways = Vector(to.y - from.y, from.x - to.x)
  from.toward(to, fraction) + sideways.with_length(across * @girth)
}

// The angle at which `across` points.
fn Tube.tilt(self, along: F64) -> F64 {
  (from, to, _) = @segment(along)
  (from.x - to.x).atan2(to.y - from.y)
}

fn Tube.stretch(self, from: F64, to: F64, across: F64 = 0.0) -> List<Vector> {
  List.filled_by(9, i => @at(from + (to - from) * F64(i) / 8.0, across))
}

// Rounds off a line by cutting each of its corners.
fn smoothed(points: [Vector]) -> List<Vector> {
  var smooth = List<Vector>()
  for i in 1..points.size {
    smooth.push(points[i - 1].toward(points[i], if i == 1 { -0.5 } else { 0.25 }))
    smooth.push(points[i - 1].toward(points[i], if i == points.size - 1 { 1.0 } else { 0.75 }))
  }

  smooth
}

pub fn paint(pen: Pen, pattern: Pattern, spine: [Vector], edge: Str = ink, edge_width: F64 = 2.0) {
  tube = Tube { points: smoothed(spine), girth: pattern.fabric.girth }
  pen.line_join = :round
  pen.line_cap = :butt
  paint_silhouette(pen, tube, pattern.fabric, edge_width, edge)
  paint_silhouette(pen, tube, pattern.fabric, 0.0, pattern.ground.color)
  paint_motif(pen, tube, pattern.motif, pattern.trim.color)
  paint_trim(pen, tube, pattern.trim.color)
  paint_shading(pen, tube, pattern.fabric)
}

fn paint_silhouette(pen: Pen, tube: Tube, fabric: Fabric, margin: F64, color: Str) {
  line(pen, [tube.at(-margin / 200.0)] + tube.points, 2.0 * (tube.girth + margin), color)
  disc(pen, tube.at(1.0), tube.girth + margin, color)
  if fabric != :wool { return }

  // Wool has a bobbly edge.
  for i in 2..=15 {
    for side in [-0.82, 0.82] { disc(pen, tube.at(F64(i) / 15.0, side), 5.5 + margin, color) }
  }
}

fn paint_motif(pen: Pen, tube: Tube, motif: Motif, color: Str) {
  match motif {
    :stripes => for along in [0.12, 0.27, 0.42, 0.8] {
      line(pen, tube.stretch(along, along + 0.065), 2.0 * tube.girth, color)
    }
    :zigzags => for along in [0.13, 0.35, 0.76] {
      points = List.filled_by(5, i => tube.at(along + 0.085 * F64(i % 2), F64(i - 2) * 0.45))
      line(pen, points, 4.0, color)
    }
    :dots => for i, along in [0.11, 0.2, 0.31, 0.42, 0.55, 0.76, 0.88] {
      disc(pen, tube.at(along, if i % 2 == 0 { -0.42 } else { 0.42 }), tube.girth * 0.3, color)
    }
    :diamonds | :hearts => for along in [0.16, 0.41, 0.81] {
      layer(pen, origin: tube.at(along), turn: tube.tilt(along), scale: tube.girth / 15.0, () => {
        if motif == :hearts { paint_heart(pen, color) } else { paint_diamond(pen, color) }
      })
    }
  }
}

fn paint_diamond(pen: Pen, color: Str) {
  polygon(pen, [Vector(0.0, -10.0), Vector(9.0, 0.0), Vector(0.0, 10.0), Vector(-9.0, 0.0)], color)
}

fn paint_heart(pen: Pen, color: Str) {
  for x in [-4.5, 4.5] { disc(pen, Vector(x, -3.5), 5.0, color) }
  polygon(pen, [Vector(-8.4, -0.3), Vector(0.0, -3.5), Vector(8.4, -0.3), Vector(0.0, 9.0)], color)
}

// The cuff, the heel and the toe.
fn paint_trim(pen: Pen, tube: Tube, color: Str) {
  line(pen, [tube.at(0.0), tube.at(0.06)], 2.0 * tube.girth, color)
  for across in [-0.6, -0.2, 0.2, 0.6] {
    line(pen, [tube.at(0.0, across), tube.at(0.06, across)], 1.3, "#0003")
  }

  paint_patch(pen, tube.at(heel_along), tube.girth, tube.tilt(heel_along), color)
  paint_patch(pen, tube.at(1.0), tube.girth, tube.tilt(1.0) + pi / 2.0, color)
}

fn paint_patch(pen: Pen, center: Vector, radius: F64, facing: F64, color: Str) {
  pen.fill_style = color
  pen.begin_path()
  pen.arc(center.x, center.y, radius, facing - 1.35, facing + 1.35)
  pen.fill()
}

fn paint_shading(pen: Pen, tube: Tube, fabric: Fabric) {
  pen.line_cap = :round
  line(pen, tube.stretch(0.02, 1.0, across: 0.72), tube.girth * 0.5, "#0000001c")
  if fabric == :nylon {
    line(pen, tube.stretch(0.03, 0.45, across: -0.6), 2.5, "#fffa")
  }
}
