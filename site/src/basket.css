/* Fishing can bring back a whole load, so the basket has a place for each of its `--socks`. Its size
   stays the same all game, and where there's too little room, its rows get shorter. */
.wicker {
  --across: var(--columns, 4);
  --rows: round(up, var(--socks) / var(--across), 1);
  --space: 0.25rem;
  --sock-width: min(3.5rem, (100cqw - 1rem) / var(--across) - var(--space));
  grid-area: socks;
  display: flex;
  flex-wrap: wrap;
  gap: var(--space);
  place-content: center;
  height: calc(var(--rows) * (var(--sock-width) * 1.5 + var(--space)) + 1.6rem);
  max-height: var(--basket-room, 100%);
  padding: 1rem 0.3rem 0.45rem;
  border: var(--edge);
  border-radius: 0.6rem 0.6rem 1.2rem 1.2rem;
  background:
    repeating-linear-gradient(60deg, #e3b26b 0 8px, #a9712f 0 11px) top / 100% 0.7rem no-repeat,
    repeating-linear-gradient(#0000 0 6px, #0003 0 7px),
    repeating-conic-gradient(#c98f47 0 25%, #a9712f 0 50%) 0 0 / 36px 14px;
  box-shadow: inset 0 -1rem 1.5rem #0004, 0 0.5rem 1rem #0006;

  button {
    container-type: size;
    display: flex;
    flex-wrap: wrap;
    place-content: center;
    align-items: center;
    gap: 0;
    width: var(--sock-width);
    height: calc((100% + var(--space)) / var(--rows) - var(--space));
    padding: 0;
    border: 2px solid var(--ink);
    border-radius: 0.6rem;
    background: #e9dcc0;
    transition: translate 0.12s;
  }

  button:hover { background: var(--cream) }

  button[aria-pressed="true"] {
    background: #fff;
    box-shadow: 0 0 0 3px #ff7fae, 0 0 0 5px var(--ink);
    translate: 0 -0.25rem;
    z-index: 1;
  }

  small {
    width: 100%;
    color: var(--ink);
    font-size: clamp(0.6rem, 22cqw, 0.68rem);
    line-height: 1.2;
    text-align: center;
  }

  p { padding: 0.3rem 0.7rem; border-radius: 0.5rem; background: var(--cream) }
}

.wicker.crowded { --across: var(--columns, 5) }
.wicker :global(canvas) { height: min(100cqh - 0.85rem, 120cqw) }

/* An upright tablet has room for longer rows. */
@container (width >= 26rem) {
  .wicker { --columns: 9 }
}

/* In a short row, the fabric's name goes beside the sock, which leaves more room for its pattern. */
@container (height < 3.2rem) and (aspect-ratio > 0.75) {
  .wicker :global(canvas) { height: min(100cqh, (100cqw - 0.75rem) * 1.4) }
  .wicker small { width: auto; font-size: 0.6rem; writing-mode: vertical-rl }
}

.fish { grid-area: fish }
.fish:enabled { background: var(--yolk) }

/* In a small window, this leaves room for a shift's figures beside it. */
@container small-window (width < 21rem) {
  .fish.slim { padding-inline: 0.3rem }
  .fish.slim :global(svg) { display: none }
}
