// A small picture of a sock that's laid out flat.
import browser
import ./art/brush { layer }
import ./art/sock
import ./cloth { flat_shape }
import ./pattern { Pattern }
import ./vector { Vector }

pub view Portrait(pattern: Pattern) {
  <canvas
    key={pattern.description()}
    width="160"
    height="224"
    aria-hidden="true"
    on.mount={paint(element, pattern)}
  ></canvas>
}

fn paint(canvas: HTMLCanvasElement, pattern: Pattern) {
  pen = canvas.get_context("2d") else return
  layer(pen, origin: Vector(94.0, 112.0), scale: 2.0, () => sock.paint(pen, pattern, flat_shape))
}
