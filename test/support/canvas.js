// Notes each word that's painted on a canvas, its contrast, and whether the page cuts any of it off.
const paintedWords = new Set(), cutOffWords = new Set();

// A caption fades, so this has each word's worst contrast at the greatest opacity that it reaches.
const contrasts = {};

const fillText = CanvasRenderingContext2D.prototype.fillText;
CanvasRenderingContext2D.prototype.fillText = function (text, x, y) {
  noteContrast(this, text, x, y);
  fillText.call(this, text, x, y);
  paintedWords.add(text);
  if (!cornersOf(this, text, x, y).every(corner => isShown(this.canvas, corner))) {
    cutOffWords.add(text);
  }
};

function noteContrast(pen, text, x, y) {
  const opacity = pen.globalAlpha, known = contrasts[text];
  if (opacity < known?.opacity) return;
  const worst = worstContrast(pen, text, x, y);
  if (opacity !== known?.opacity || worst < known.worst) contrasts[text] = { opacity, worst };
}

// This looks at the pixels that a word is about to cover, which include any outline.
function worstContrast(pen, text, x, y) {
  const corners = cornersOf(pen, text, x, y);
  const [[left, width], [top, height]] = ["x", "y"].map(axis => {
    const places = corners.map(corner => corner[axis]), start = Math.floor(Math.min(...places));
    return [start, Math.ceil(Math.max(...places)) - start];
  });
  const stencil = new OffscreenCanvas(width, height).getContext("2d", { willReadFrequently: true });
  for (const setting of ["font", "textAlign", "textBaseline"]) stencil[setting] = pen[setting];
  stencil.setTransform(new DOMMatrix().translate(-left, -top).multiply(pen.getTransform()));
  stencil.fillText(text, x, y);
  const letters = stencil.getImageData(0, 0, width, height).data;
  const under = pen.getImageData(left, top, width, height).data;
  const inkOver = inkOf({ element: pen.canvas, color: pen.fillStyle }, pen.globalAlpha);
  let worst = null;
  for (let at = 0; at < letters.length; at += 4) {
    if (letters[at + 3] < 128) continue;
    // Where the canvas is see-through, there's no telling what's behind the word.
    const behind = [...under.subarray(at, at + 3)], isSolid = under[at + 3] === 255;
    worst = Math.min(worst ?? Infinity, isSolid ? contrast(inkOver(behind), behind) : 1);
  }
  return worst ?? 1;
}

// These are in the canvas's pixels.
function cornersOf(pen, text, x, y) {
  const ink = pen.measureText(text);
  return [x - ink.actualBoundingBoxLeft, x + ink.actualBoundingBoxRight].flatMap(x =>
    [y - ink.actualBoundingBoxAscent, y + ink.actualBoundingBoxDescent].map(y =>
      pen.getTransform().transformPoint({ x, y })));
}

// The browser's hit test knows about the canvas's rounded corners.
function isShown(canvas, { x, y }) {
  const box = canvas.getBoundingClientRect(), scale = box.width / canvas.width;
  return document.elementsFromPoint(box.x + x * scale, box.y + y * scale).includes(canvas);
}
