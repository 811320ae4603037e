// Measures what a player needs to see during play. This is the only list of it, and each sock in the
// basket is needed too.
const needed = {
  timer: "#time", score: "#score", count: ".laundry h2", drum: "#drum", basket: ".wicker", fish: ".fish",
  pause: ".switches > :nth-child(1)", mute: ".switches > :nth-child(2)", help: ".switches > :nth-child(3)",
  stage: "#stage", next_catch: "#next-catch",
};

// A shift's figures are never wider than these.
const widestFigures = { count: "188 pairs", score: "888,850", next_catch: "Next catch 8,850" };

const boxOf = element => element.getBoundingClientRect();

const encloses = (outer, { left, top, right, bottom }) =>
  holds(outer, left, top, 0.01) && holds(outer, right, bottom, 0.01);

// It's inside the window's scrollbars, and nothing covers its middle or the middle of any side.
function isOnScreen(element) {
  const { clientWidth, clientHeight } = document.documentElement, box = boxOf(element);
  const spots = [[0.5, 0.5], [0.5, 0.1], [0.5, 0.9], [0.1, 0.5], [0.9, 0.5]];
  return encloses(new DOMRect(0, 0, clientWidth, clientHeight), box) && spots.every(([across, down]) =>
    element.contains(document.elementFromPoint(box.x + across * box.width, box.y + down * box.height)));
}

function readSock(button) {
  const box = boxOf(button), picture = boxOf(button.querySelector("canvas")), name = new Range();
  name.selectNodeContents(button.querySelector("small"));
  return {
    is_on_screen: isOnScreen(button),
    least_side: Math.min(box.width, box.height),
    picture: [picture.width, picture.height],
    is_whole: encloses(box, picture) && encloses(box, boxOf(name)),
  };
}

// Gives the parts of the panel that spill out of it or into each other, and any figure that does so.
function crowded() {
  const overlap = (a, b) => a.left < b.right && b.left < a.right && a.top < b.bottom && b.top < a.bottom;
  const inkOf = element => {
    const words = new Range();
    words.selectNodeContents(element);
    return boxOf(element.matches("button") ? element : words);
  };
  return [[".machine header", "dd, button"], [".laundry", ".figures > *, .fish"]].flatMap(([whole, selector]) => {
    const frame = document.querySelector(whole), { left, right } = boxOf(frame);
    const parts = [...frame.querySelectorAll(selector)].filter(part => part.checkVisibility());
    return parts.filter(part => inkOf(part).left < left - 0.01 || inkOf(part).right > right + 0.01 ||
      parts.some(other => other !== part && overlap(inkOf(part), inkOf(other))));
  }).map(part => part.ariaLabel ?? part.textContent);
}

// Clumps and fishing can put every sock of a load in the basket, but that takes a game of its own
// for each load. So `copies` of a sock stand in for the ones that are in the drum.
// In the same way, the widest figures can stand in for a shift's.
async function readGame(copies, hasWidestFigures = false) {
  const socks = () => [...document.querySelectorAll(".wicker button")];
  const added = Array.from({ length: copies }, () => socks().at(-1).cloneNode(true));
  document.querySelector(".wicker").append(...added);
  const figures = Object.entries(hasWidestFigures ? widestFigures : {}).map(([name, widest]) => {
    const figure = document.querySelector(needed[name]), shown = [...figure.childNodes];
    figure.replaceChildren(widest);
    return { figure, shown };
  });
  await settle();
  const isShift = document.querySelector("nav [aria-current=true] b").textContent === "Night shift";
  const parts = Object.entries(needed).filter(([name]) => isShift || !["stage", "next_catch"].includes(name))
    .map(([name, selector]) => [name, document.querySelector(selector)]);
  const reading = {
    hidden: parts.filter(([, part]) => !isOnScreen(part)).map(([name]) => name),
    boxes: Object.fromEntries(parts.map(([name, part]) => [name, boxOf(part).toJSON()])),
    socks: socks().map(readSock),
    crowded: crowded(),
    scrolls_sideways: [...document.querySelectorAll("html, .machine header")]
      .some(frame => frame.scrollWidth > frame.clientWidth),
  };
  for (const copy of added) copy.remove();
  for (const { figure, shown } of figures) figure.replaceChildren(...shown);
  return reading;
}

// Scrolls through the instructions. Gives each stop at which their button isn't wholly in view, and
// each word that never is.
async function readInstructions() {
  const dialog = document.querySelector(":modal"), button = dialog.querySelector("button");
  const isInView = ({ element, box: { left, top, right, bottom } }) =>
    [[left + 1, top + 1], [right - 1, bottom - 1]].every(([x, y]) => element.contains(document.elementFromPoint(x, y)));
  const seen = new Set(), hides_button_at = [];
  for (const top of scrollStops()) {
    await scrollToStop(top);
    if (!isOnScreen(button) || !encloses(boxOf(dialog), boxOf(button))) hides_button_at.push(top);
    for (const [at, mark] of [...marks()].entries()) if (isInView(mark)) seen.add(at);
  }
  return { hides_button_at, unseen: [...marks()].filter((_, at) => !seen.has(at)).map(mark => mark.text) };
}

// Gives each length at which a media query changes the layout, in pixels.
function breakpoints(side, fontSize) {
  const queries = rules => [...rules].flatMap(rule =>
    [rule.media?.mediaText ?? "", ...queries(rule.cssRules ?? [])]);
  const conditions = [...document.styleSheets].flatMap(sheet => queries(sheet.cssRules))
    .flatMap(query => query.match(/\([^()]*\)/g) ?? []).filter(condition => condition.includes(side));
  return conditions.flatMap(condition =>
    [...condition.matchAll(/([\d.]+)(r?em|px)/g)].map(([, size, unit]) => size * (unit === "px" ? 1 : fontSize)));
}
