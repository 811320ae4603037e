// The few shapes that everything is painted with.
import browser
import math { tau }
import ../vector { Vector }

pub type Pen = CanvasRenderingContext2D

pub const ink = "#1d2233"

pub fn disc(pen: Pen, center: Vector, radius: F64, color: Str) {
  pen.fill_style = color
  circle(pen, center, radius)
  pen.fill()
}

pub fn ring(pen: Pen, center: Vector, radius: F64, width: F64, color: Str) {
  circle(pen, center, radius)
  outline(pen, width, color)
}

pub fn line(pen: Pen, points: [Vector], width: F64, color: Str) {
  path(pen, points)
  outline(pen, width, color)
}

pub fn polygon(pen: Pen, points: [Vector], color: Str) {
  pen.fill_style = color
  path(pen, points)
  pen.close_path()
  pen.fill()
}

// Strokes the shape that was last drawn.
pub fn outline(pen: Pen, width: F64, color: Str) {
  pen.line_width = width
  pen.stroke_style = color
  pen.stroke()
}

pub fn circle(pen: Pen, center: Vector, radius: F64) {
  pen.begin_path()
  pen.arc(center.x, center.y, radius, 0, tau)
}

fn path(pen: Pen, points: [Vector]) {
  pen.begin_path()
  for point in points { pen.line_to(point.x, point.y) }
}

pub fn label(
  pen: Pen,
  text: Str,
  center: Vector,
  size: Int,
  color: Str,
  is_outlined: Bool = false,
) {
  pen.font = "800 {size}px ui-rounded, 'Arial Rounded MT Bold', system-ui, sans-serif"
  pen.text_align = :center
  pen.text_baseline = :middle
  if is_outlined {
    pen.line_width = F64(size) * 7.0 / 30.0
    pen.stroke_style = ink
    pen.stroke_text(text, center.x, center.y)
  }

  pen.fill_style = color
  pen.fill_text(text, center.x, center.y)
}

// Paints with the pen moved, turned, scaled or faded, and then puts it back as it was.
pub fn layer(
  pen: Pen,
  paint: fn(),
  origin: Vector = Vector {},
  turn: F64 = 0.0,
  scale: F64 = 1.0,
  opacity: F64 = 1.0,
) {
  pen.save()
  pen.translate(origin.x, origin.y)
  pen.rotate(turn)
  pen.scale(scale, scale)
  if opacity < 1.0 { pen.global_alpha = opacity }
  paint()
  pen.restore()
}
