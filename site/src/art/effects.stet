// Paints flourishes, static and lint.
import browser
import math { tau }
import ../cloth
import ../flourishes { Flourish, Kind }
import ../vector { Vector }
import ./brush { Pen, disc, label, layer, line, ring }
import ./sock

// Fished socks fly off toward the basket.
const way_out = Vector(330.0, 260.0)

// The canvas is trimmed to a circle. A caption that starts this near the axle has room to rise.
const farthest_caption = 205.0

// Things that are this far apart in angle never line up, so they look scattered.
const golden_angle = 2.39996

// Red is for what costs the player something.
table color_of(kind: Kind) -> Str {
  :escape                   => "#ffe57a"
  :player_clump or :fishing => "#ff9d8f"
  :dryer_clump              => "#e6e0f2"
  :arrival(_) or :new_stage => "#7dffc4"
}

pub fn paint_flourish(pen: Pen, flourish: Flourish) {
  color = color_of(flourish.kind)
  pen.line_cap = :round
  paint_burst(pen, flourish.position, min(flourish.progress * 2.2, 1.0), color)
  match flourish.kind {
    :escape => paint_escape(pen, flourish)
    :fishing => paint_fishing(pen, flourish)
    :player_clump | :dryer_clump | :arrival(_) | :new_stage => {}
  }

  paint_caption(pen, flourish, color)
}

// The pair snaps together, swells, and then spirals down the vent.
fn paint_escape(pen: Pen, flourish: Flourish) {
  pull = flourish.progress.powi(2)
  origin = flourish.position.rotated(pull * 4.0) * (1.0 - pull)
  scale = (1.0 + flourish.progress) * (1.0 - pull)
  ring(pen, Vector {}, 130.0 - 78.0 * pull, 5.0, "rgb(255 229 122 / {pull * (1.0 - pull) * 2.0})")
  layer(pen, origin: origin, turn: pull * 11.0, scale: scale, () => {
    for i, ghost in flourish.ghosts {
      sock.paint(
        pen,
        ghost.pattern,
        snuggled(ghost.spine, i, flourish.progress),
        edge: "#ffe57a",
        edge_width: 3.0,
      )
    }
  })
}

fn snuggled(spine: [Vector], which: Int, progress: F64) -> List<Vector> {
  shift = Vector(20.0, 6.0) * (F64(which) - 0.5)
  List.filled_by(
    spine.size,
    i => spine[i].toward(cloth.flat_shape[i] + shift, min(progress * 5.0, 1.0)),
  )
}

fn paint_fishing(pen: Pen, flourish: Flourish) {
  pull = min(flourish.progress * 2.2, 1.0).powi(2)
  layer(pen, origin: flourish.position.toward(way_out, pull), opacity: 1.0 - pull * pull, () => {
    for ghost in flourish.ghosts { sock.paint(pen, ghost.pattern, ghost.spine) }
  })
}

fn paint_burst(pen: Pen, center: Vector, progress: F64, color: Str) {
  layer(pen, origin: center, opacity: 1.0 - progress, () => {
    for ray in 0..12 {
      tip = Vector(50.0 + 70.0 * progress.sqrt(), 0.0).rotated(tau * F64(ray) / 12.0)
      line(pen, [tip * (0.6 + 0.35 * progress), tip], 5.0, color)
    }
  })
}

fn paint_caption(pen: Pen, flourish: Flourish, color: Str) {
  above = flourish.position - Vector(0.0, 70.0)
  start = above.with_length(min(above.length(), farthest_caption))
  pen.line_join = :round
  layer(pen, origin: start, opacity: 1.0 - flourish.progress.powi(5), () => {
    size = if flourish.kind == :new_stage { 54 } else { 30 }
    for row, words in flourish.caption {
      center = Vector(0.0, 34.0 * F64(row) - 40.0 * flourish.progress)
      label(pen, words, center, size, color, is_outlined: true)
    }
  })
}

// A new sock slides in from behind the door's frame. This is how far it still has to come.
pub fn way_to_slide(id: Int, shown: [Flourish]) -> Vector {
  arrival = shown.first_where(flourish => flourish.kind == :arrival(id)) else return Vector {}
  arrival.position.with_length(45.0 * max(1.0 - arrival.progress * 4.0, 0.0))
}

// A bolt that flickers between two socks.
pub fn paint_static(pen: Pen, from: Vector, to: Vector, time: F64) {
  sideways = (to - from).rotated(tau / 4.0).with_length(9.0)
  bolt = List.filled_by(
    8,
    i => from.toward(to, F64(i) / 7.0) + sideways * (F64(i) * golden_angle + time * 40.0).sin(),
  )
  line(pen, bolt, 9.0, "#7fdcff66")
  line(pen, bolt, 2.5, "#fff")
}

// The ball of fluff that a clump gathers.
pub fn paint_lint(pen: Pen, center: Vector, socks: Int, time: F64) {
  spread = 18.0 + 5.0 * F64(socks)
  for tuft in 0..14 {
    offset = Vector(spread + F64(tuft % 3) * 7.0, 0.0).rotated(F64(tuft) * golden_angle + time)
    disc(pen, center + offset, 19.0, "#cfc8de55")
    ring(pen, center + offset * 1.3, 7.0 + F64(tuft % 4), 1.2, "#e6e0f288")
  }
}
