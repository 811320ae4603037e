// This runs before the page does. The deal is always the same, and frames only come when they're
// asked for, so the game holds still between two pictures.
let seed = 1;
crypto.getRandomValues = numbers => {
  for (const index of numbers.keys()) numbers[index] = seed = seed * 48271 % 2147483647;
  return numbers;
};

let frameTime = 0;
const frameRequests = [];
window.requestAnimationFrame = request => frameRequests.push(request);

const yieldToPage = () => scheduler.postTask(() => {});

async function runFrames(seconds, framesPerSecond = 10) {
  for (let frame = 0; frame < Math.round(seconds * framesPerSecond); frame++) {
    frameTime += 1000 / framesPerSecond;
    for (const request of frameRequests.splice(0)) request(frameTime);
    await yieldToPage();
  }
}

async function waitFor(selector, text = "") {
  const deadline = performance.now() + 20_000;
  while (performance.now() < deadline) {
    const found = [...document.querySelectorAll(selector)].find(element =>
      element.checkVisibility() && (element.ariaLabel ?? element.textContent).includes(text));
    if (found) return found;
    await new Promise(resume => setTimeout(resume, 10));
  }
  throw new Error(`The page doesn't show ${selector} ${text}`);
}

const textsOf = selector => [...document.querySelectorAll(selector)].map(element => element.textContent);

// Brings an element into the window, and gives its box.
async function reach(selector, text) {
  const element = await waitFor(selector, text);
  await settle();
  element.scrollIntoView({ block: "nearest" });
  return element.getBoundingClientRect().toJSON();
}

async function settle() {
  await yieldToPage();
  for (const animation of document.getAnimations()) animation.finish();
}

const scroller = () => document.querySelector(":modal") ?? document.documentElement;

// These overlap, so that each word is whole at one of them.
function scrollStops() {
  const { scrollHeight, clientHeight } = scroller(), end = scrollHeight - clientHeight, stops = [];
  for (let top = 0; top < end; top += clientHeight - 100) stops.push(top);
  return [...stops, end];
}

async function scrollToStop(top) {
  scroller().scrollTo({ top, behavior: "instant" });
  await settle();
}
