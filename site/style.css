@import "stet/look";

@palette { color: #d2432a }

/* The room, and the layout of `Page` in src/app.stet. Every other view's styles are in the .css file
   beside it, which reads what the layout decides from the variables here. */
:root {
  color-scheme: light;
  --ink: #1d2233;
  --cream: #fff6e0;
  --yolk: #ffd23f;
  --edge: 3px solid var(--ink);
  --floor: 3.5rem;
  --radius: 0.7rem;
  --font-sans: ui-rounded, "Arial Rounded MT Bold", system-ui, sans-serif;
  /* Unlike dvh, svh holds still as a phone's toolbar comes and goes. */
  --machine: clamp(17rem, min(100svh - 9.5rem, 100vw - 32rem), 58rem);
}

/* The game is measured in rems. A rem is the browser's font size, but a small window's layout holds
   it down to `--largest-rem`, though never below the usual 16 pixels. Words that can be scrolled to
   go by `--chosen-rem`, which is never held down. Nor are a media query's rems. */
@property --chosen-rem { syntax: "<length>"; inherits: true; initial-value: 16px }

html {
  /* Chromium restyles an open page for a new setting only if this size changes, however little. */
  --nudge: calc((1rem - 16px) / 1000);
  font-size: min(1rem, max(16px, var(--largest-rem, 1rem)) + var(--nudge));
}

body {
  --chosen-rem: 1em;
  min-height: 100svh;
  color: var(--ink);
  font-size: medium;

  > * { font-size: var(--font-size) }
}

/* Only the root's background reaches under the scrollbar and past the page's ends. The look's
   `light` class would paint over it, so it's color-scheme, above, that keeps out dark mode. */
html {
  background:
    linear-gradient(var(--ink) 0.4rem, #0005 0.4rem, #0000) bottom / 100% var(--floor) no-repeat,
    repeating-conic-gradient(#e9dfc6 0 25%, #39405a 0 50%) bottom / 8rem var(--floor) repeat-x,
    radial-gradient(ellipse at 50% 30%, #5fd0c233, #0000 45%, #04182288),
    linear-gradient(#0002 2px, #0000 0) center / 3.5rem 3.5rem,
    linear-gradient(90deg, #0002 2px, #0000 0) center / 3.5rem 3.5rem,
    #17606a;
}

/* Nothing that changes in a game has a say in the size of a row or a column, so the drum and Fish
   out hold still. */
main {
  display: grid;
  grid-template:
    "sign  machine basket" auto
    "loads machine basket" minmax(0, 1fr)
    / minmax(0, 17rem) var(--machine) minmax(0, 17rem);
  gap: 1rem 1.5rem;
  place-content: end center;
  height: 100svh;
  padding: 1rem 1rem 1.5rem;
}

h1 {
  grid-area: sign;
  margin: 0.5rem 0;
  color: #fff1f6;
  /* In a short window, this shrinks to leave room for the board. */
  font: italic 800 clamp(2rem, min(3.6vw, 24svh - 6.1rem), 3rem) / 0.95 var(--font-sans);
  text-align: center;
  text-shadow: 0 0 3px #d6246e, 0 0 12px #ff4f97, 0 0 34px #ff4f97;
  rotate: -4deg;

  small {
    display: block;
    color: #fffbe0;
    font-size: 0.5em;
    line-height: 1.2;
    text-shadow: 0 0 10px #d98500, 0 0 24px #ff9d00;
  }
}

.machine {
  grid-area: machine;
  container-type: inline-size;
  align-self: end;
  border: var(--edge);
  border-radius: 1.6rem 1.6rem 0.7rem 0.7rem;
  background: linear-gradient(150deg, #ffd873, #f2ae3a);
  box-shadow: inset 0 -0.7rem #0002, 0 0.7rem 1.2rem #0007;
}

.door {
  position: relative;
  padding: 0.5rem 0.5rem 1rem;
}

.laundry {
  grid-area: basket;
  display: grid;
  grid-template:
    "count"
    "line"
    "." 1fr
    "advice"
    "socks" minmax(0, auto)
    "fish" / minmax(0, 1fr);
  gap: 0.6rem;
  container-type: inline-size;

  section { display: contents }
}

.advice {
  grid-area: advice;
  display: grid;
  align-items: center;
  min-height: 4.6rem;
  margin: 0;
  padding: 0.4rem 0.8rem;
  border-radius: var(--radius);
  background: #06222acc;
  color: var(--cream);
  font-size: calc(0.9 * var(--chosen-rem));
  line-height: 1.35;
  text-align: center;
}

button:not(.plain) {
  min-height: var(--button-height, 2.6rem);
  border: var(--edge);
  box-shadow: 0 3px var(--ink);
  font-weight: 700;

  &:active { translate: 0 2px; box-shadow: 0 1px var(--ink) }
  &:disabled { opacity: 1; color: #6a6f7d; background: #d5d6d2 }
}

/* A small window shows the dryer, the basket, the pair count and Fish out. The rest goes below.
   Each such window also gets one of the two layouts that follow, so keep their lengths in step. */
@media (width < 60rem), (height < 34rem) {
  /* A scrollbar that came and went, as it would for the instructions, would shift the drum. */
  html { overflow-y: scroll }

  main {
    align-content: start;
    height: auto;
  }

  .laundry {
    /* The views in here ask for this container, so they needn't repeat the query above. */
    container-name: small-window;
    --columns: 6;
    grid-template:
      "socks  socks"
      "count  fish"
      "line   line"
      "advice advice" / minmax(0, 1fr) auto;
    align-content: start;
    gap: 0.4rem;
  }

  .advice { min-height: 3.4rem }
}

/* On a phone, the basket goes straight under the dryer, where a thumb can reach both. */
@media (width < 60rem) and (orientation: portrait), (width < 608px) {
  :root {
    /* This layout needs 320 by 568 pixels at the usual size. */
    --largest-rem: min(100vw / 320 * 16, 100svh / 568 * 16);
    --floor: 2.5rem;
    --column: min(100vw - 1rem, max(62svh, 22rem));
    /* This much of the height goes to the title, the dryer's panel, Fish out and the gaps. */
    --trimmings: 12.25rem;
    --machine: min(max(17.5rem, 100svh - var(--trimmings) - 12rem), var(--column));
    --basket-room: max(9rem, 100svh - var(--trimmings) - var(--machine));
  }

  main {
    grid-template: "sign" "machine" "basket" "loads" / minmax(0, var(--column));
    gap: 0.4rem;
    padding: 0.25rem 0.5rem 4rem;
  }

  h1 {
    margin: 0.4rem 0 0.2rem;
    font-size: 1.5rem;
    rotate: none;

    small { display: inline; line-height: 1 }
  }

  .machine {
    justify-self: center;
    width: min(var(--machine), 100%);
  }

  .advice { margin-bottom: 0.4rem }

  @media (height < 44rem) {
    :root { --trimmings: 7.6rem }
    .laundry { --button-height: 2.3rem }
    main { grid-template-areas: "machine" "basket" "sign" "loads" }
  }
}

/* A phone on its side has the two next to each other. */
@media (608px <= width < 60rem) and (orientation: landscape), (width >= 60rem) and (height < 34rem) {
  :root {
    /* This one needs 667 by 375. */
    --largest-rem: min(100vw / 667 * 16, 100svh / 375 * 16);
    --machine: clamp(18rem, 100svh - 6rem, min(56vw, 100vw - 22rem));
    --basket-room: max(9rem, 100svh - 4rem);
  }

  main {
    grid-template:
      "machine basket"
      "loads   sign" / var(--machine) minmax(0, 22rem);
    gap: 1rem;
    padding: 0.4rem 0.8rem 4.5rem;
  }

  h1, .machine { align-self: start }
}

@media (prefers-reduced-motion: reduce) {
  * { animation: none !important }
}
