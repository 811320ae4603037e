// Watches the drum as a player would, by what's painted on the canvas (see art/sock.stet).
const glow = "#b8f1ff", shading = "rgba(0, 0, 0, 0.11)", pointsInOutline = 11;
const dragByGirth = { 18: 0.5, 15: 1, 12: 1.7 }, gravity = 520;

// A sock's look is the list of strokes that paint it, which is the same in the basket as in the drum.
const socksOn = new WeakMap();
{
  const pen = CanvasRenderingContext2D.prototype;
  const after = (name, note) => {
    const paint = pen[name];
    pen[name] = function (...given) { paint.apply(this, given); note(this, ...given); };
  };
  let path = [], sock = null;
  after("clearRect", ({ canvas }) => socksOn.set(canvas, []));
  after("beginPath", () => path = []);
  after("lineTo", (_, x, y) => path.push([x, y]));
  after("fill", ({ fillStyle }) => sock?.look.push(fillStyle));
  after("stroke", ({ canvas, strokeStyle, lineWidth }) => {
    if (path.length === pointsInOutline && sock) {
      Object.assign(sock, { look: [strokeStyle, lineWidth], girth: lineWidth / 2 });
    } else if (path.length === pointsInOutline) {
      const [x, y] = [0, 1].map(axis => path.reduce((sum, point) => sum + point[axis], 0) / path.length);
      sock = { x, y, isAirborne: strokeStyle === glow, look: [] };
    } else if (sock && strokeStyle === shading) {
      socksOn.set(canvas, [...socksOn.get(canvas) ?? [], { ...sock, look: sock.look.join() }]);
      sock = null;
    } else {
      sock?.look.push(strokeStyle);
    }
  });
}

const socksPainted = () => socksOn.get(document.querySelector("#drum"));

const basketLooks = () =>
  [...document.querySelectorAll(".wicker canvas")].map(canvas => socksOn.get(canvas)[0].look);

// Lets frames pass until a sock drops whose partner is in the basket, or for two seconds. Gives that
// partner's position in the basket, and where the sock will be when a toss gets there.
async function watchForDrop() {
  for (let frame = 0; frame < 20; frame++) {
    const before = socksPainted();
    await runFrames(0.1);
    for (const { x, y, look, girth } of socksPainted().filter(sock => sock.isAirborne && sock.y < 20)) {
      const was = before.find(sock => sock.look === look), partner = basketLooks().indexOf(look);
      if (!was || partner < 0) continue;
      const drag = dragByGirth[girth], glide = (1 - Math.exp(-0.6 * drag)) / drag;
      const across = (x - was.x) * 10, down = (y - was.y) * 10 + gravity * 0.05;
      const target = { x: x + across * glide, y: y + down * glide + gravity / drag * (0.6 - glide) };
      if (target.y < 220) return { partner, ...target };
    }
  }
  return null;
}
