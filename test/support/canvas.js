// Notes each word that's painted on a canvas, and whether the page cuts any of it off.
const paintedWords = new Set(), cutOffWords = new Set();

const fillText = CanvasRenderingContext2D.prototype.fillText;
CanvasRenderingContext2D.prototype.fillText = function (text, x, y) {
  fillText.call(this, text, x, y);
  paintedWords.add(text);
  if (!cornersOf(this, text, x, y).every(corner => isShown(this.canvas, corner))) {
    cutOffWords.add(text);
  }
};

// These are in the canvas's pixels.
function cornersOf(pen, text, x, y) {
  const ink = pen.measureText(text);
  return [x - ink.actualBoundingBoxLeft, x + ink.actualBoundingBoxRight].flatMap(x =>
    [y - ink.actualBoundingBoxAscent, y + ink.actualBoundingBoxDescent].map(y =>
      pen.getTransform().transformPoint({ x, y })));
}

// The browser's hit test knows about the canvas's rounded corners.
function isShown(canvas, { x, y }) {
  const box = canvas.getBoundingClientRect(), scale = box.width / canvas.width;
  return document.elementsFromPoint(box.x + x * scale, box.y + y * scale).includes(canvas);
}
