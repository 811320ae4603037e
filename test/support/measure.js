// Measures pictures of the window. A mark is a word, or a stretch of the clothesline.

// With the marks hidden, a picture shows what's really behind them, including their own glow.
function hideMarks(areHidden) {
  const sheet = new CSSStyleSheet();
  sheet.replaceSync(`
    * { -webkit-text-fill-color: transparent !important }
    .clothesline li { border-top-color: transparent !important }`);
  document.adoptedStyleSheets = areHidden ? [sheet] : [];
}

// Gives a function from a place in the picture to its red, green and blue.
async function decode(png) {
  const bytes = Uint8Array.from(atob(png), letter => letter.charCodeAt(0));
  const picture = await createImageBitmap(new Blob([bytes])), { width, height } = picture;
  const pen = new OffscreenCanvas(width, height).getContext("2d");
  pen.drawImage(picture, 0, 0);
  const { data } = pen.getImageData(0, 0, width, height);
  return (x, y) => [0, 1, 2].map(channel => data[(y * width + x) * 4 + channel]);
}

// These two are WCAG's.
function luminance(color) {
  const [red, green, blue] = color.map(level => level / 255)
    .map(level => level <= 0.04045 ? level / 12.92 : ((level + 0.055) / 1.055) ** 2.4);
  return 0.2126 * red + 0.7152 * green + 0.0722 * blue;
}

function contrast(first, second) {
  const ratio = (luminance(first) + 0.05) / (luminance(second) + 0.05);
  return Math.max(ratio, 1 / ratio);
}

function* pixelsIn({ left, top, right, bottom }, step = 1) {
  for (let y = Math.floor(top); y < bottom; y += step) {
    for (let x = Math.floor(left); x < right; x += step) yield [x, y];
  }
}

// While a dialog is open, only its own marks count.
function* marks() {
  const front = document.querySelector(":modal") ?? document.body;
  const texts = document.createTreeWalker(front, NodeFilter.SHOW_TEXT);
  while (texts.nextNode()) {
    const node = texts.currentNode, element = node.parentElement;
    if (!element.checkVisibility() || element.closest(".sr-only")) continue;
    const { color } = getComputedStyle(element);
    for (const { 0: text, index } of node.data.matchAll(/\S+/g)) {
      const range = new Range();
      range.setStart(node, index);
      range.setEnd(node, index + text.length);
      yield { element, text, color, box: range.getBoundingClientRect() };
    }
  }
  for (const element of front.querySelectorAll(".clothesline li")) {
    const { x, y, width } = element.getBoundingClientRect();
    const color = getComputedStyle(element).borderTopColor;
    yield { element, text: "line", color, box: new DOMRect(x, y, width, element.clientTop) };
  }
}

const marksIn = selector => [...marks()].map(mark => mark.element.closest(selector) !== null);

const fontSizesIn = selector => [...marks()].filter(mark => mark.element.closest(selector))
  .map(mark => parseFloat(getComputedStyle(mark.element).fontSize));

// Gives a function from what's behind a mark to the color that the mark has there.
function inkOf({ element, color }, strength = 1) {
  const pen = new OffscreenCanvas(1, 1).getContext("2d");
  pen.fillStyle = color;
  pen.fillRect(0, 0, 1, 1);
  const ink = pen.getImageData(0, 0, 1, 1).data;
  let opacity = strength * ink[3] / 255;
  for (let at = element; at; at = at.parentElement) opacity *= getComputedStyle(at).opacity;
  return behind => behind.map((level, channel) => level + (ink[channel] - level) * opacity);
}

// A mark's contrast is that of its worst pixel. It's null if the mark is covered or out of view.
function readMark(mark, shown, bare) {
  const { text, box } = mark, reading = { text, contrast: null, is_dark: false };
  const view = document.querySelector(":modal")?.getBoundingClientRect()
    ?? new DOMRect(0, 0, innerWidth, innerHeight);
  if (!holds(view, box.left, box.top) || !holds(view, box.right, box.bottom)) return reading;
  const inkOver = inkOf(mark);
  for (const [x, y] of pixelsIn(box)) {
    const behind = bare(x, y), ink = inkOver(behind);
    if (contrast(shown(x, y), behind) === 1) continue;
    reading.contrast = Math.min(reading.contrast ?? Infinity, contrast(ink, behind));
    reading.is_dark = luminance(ink) < luminance(behind);
  }
  return reading;
}

function holds({ left, top, right, bottom }, x, y, margin = 0) {
  return left - margin <= x && x <= right + margin && top - margin <= y && y <= bottom + margin;
}

// The room is whatever shows around these. Each has how far it may reach outside its box.
const furniture = {
  "h1, nav, .machine, .wicker, .fish, [role=tooltip]": 6,
  "article, .clothesline li": 20,
};

// Gives the luminance of the room's palest parts, and of each pixel along the window's bottom.
function readRoom(bare) {
  const pieces = Object.entries(furniture).flatMap(([selector, margin]) =>
    [...document.querySelectorAll(selector)].map(piece => [piece.getBoundingClientRect(), margin]));
  const { clientWidth, clientHeight, scrollHeight } = document.documentElement;
  const deepestFloor = 3.5 * parseFloat(getComputedStyle(document.documentElement).fontSize);
  const wallBottom = scrollHeight - deepestFloor - scrollY;
  const room = { palest: 0, palest_wall: 0, bottom_edge: [] };
  for (const [x, y] of pixelsIn(new DOMRect(0, 0, innerWidth, innerHeight), 3)) {
    if (pieces.some(([box, margin]) => holds(box, x, y, margin))) continue;
    const light = luminance(bare(x, y)), isScrollbar = x >= clientWidth || y >= clientHeight;
    room.palest = Math.max(room.palest, light);
    if (y < wallBottom && !isScrollbar) room.palest_wall = Math.max(room.palest_wall, light);
  }
  for (let x = 0; x < clientWidth; x++) room.bottom_edge.push(luminance(bare(x, clientHeight - 2)));
  return room;
}

async function measure(shownPng, barePng) {
  const shown = await decode(shownPng), bare = await decode(barePng);
  return { marks: [...marks()].map(mark => readMark(mark, shown, bare)), room: readRoom(bare) };
}
