// Measures what a player needs to see during play.
const needed = {
  timer: "#time", score: "#score", count: ".laundry h2", drum: "#drum", fish: ".fish",
};

const boxOf = element => element.getBoundingClientRect();

const encloses = (outer, { left, top, right, bottom }) =>
  holds(outer, left, top, 0.01) && holds(outer, right, bottom, 0.01);

// It's inside the window's scrollbars, and nothing covers its middle or the middle of any side.
function isOnScreen(element) {
  const { clientWidth, clientHeight } = document.documentElement, box = boxOf(element);
  const spots = [[0.5, 0.5], [0.5, 0.1], [0.5, 0.9], [0.1, 0.5], [0.9, 0.5]];
  return encloses(new DOMRect(0, 0, clientWidth, clientHeight), box) && spots.every(([across, down]) =>
    element.contains(document.elementFromPoint(box.x + across * box.width, box.y + down * box.height)));
}

function readSock(button) {
  const box = boxOf(button), picture = boxOf(button.querySelector("canvas")), name = new Range();
  name.selectNodeContents(button.querySelector("small"));
  return {
    is_on_screen: isOnScreen(button),
    least_side: Math.min(box.width, box.height),
    picture: [picture.width, picture.height],
    is_whole: encloses(box, picture) && encloses(box, boxOf(name)),
  };
}

// Clumps and fishing can put every sock of a load in the basket, but that takes a game of its own
// for each load. So `copies` of a sock stand in for the ones that are in the drum.
async function readGame(copies) {
  const socks = () => [...document.querySelectorAll(".wicker button")];
  const added = Array.from({ length: copies }, () => socks().at(-1).cloneNode(true));
  document.querySelector(".wicker").append(...added);
  await settle();
  const parts = Object.entries(needed).map(([name, selector]) => [name, document.querySelector(selector)]);
  const reading = {
    hidden: parts.filter(([, part]) => !isOnScreen(part)).map(([name]) => name),
    boxes: Object.fromEntries(parts.map(([name, part]) => [name, boxOf(part).toJSON()])),
    socks: socks().map(readSock),
    scrolls_sideways: document.documentElement.scrollWidth > document.documentElement.clientWidth,
  };
  for (const copy of added) copy.remove();
  return reading;
}

// Gives each length at which a media query changes the layout, in pixels.
function breakpoints(side) {
  const queries = rules => [...rules].flatMap(rule =>
    [rule.media?.mediaText ?? "", ...queries(rule.cssRules ?? [])]);
  const conditions = [...document.styleSheets].flatMap(sheet => queries(sheet.cssRules))
    .flatMap(query => query.match(/\([^()]*\)/g) ?? []).filter(condition => condition.includes(side));
  return conditions.flatMap(condition =>
    [...condition.matchAll(/([\d.]+)(r?em|px)/g)].map(([, size, unit]) => size * (unit === "px" ? 1 : 16)));
}
