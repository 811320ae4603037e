section {
  display: grid;
  gap: 0.6rem;
}

.wicker {
  display: flex;
  flex-wrap: wrap;
  gap: 0.3rem;
  place-content: center;
  min-height: 7.4rem;
  padding: 1.3rem 0.5rem 0.8rem;
  border: var(--edge);
  border-radius: 0.6rem 0.6rem 1.8rem 1.8rem;
  background:
    repeating-linear-gradient(60deg, #e3b26b 0 8px, #a9712f 0 11px) top / 100% 0.7rem no-repeat,
    repeating-linear-gradient(#0000 0 6px, #0003 0 7px),
    repeating-conic-gradient(#c98f47 0 25%, #a9712f 0 50%) 0 0 / 36px 14px;
  box-shadow: inset 0 -1rem 1.5rem #0004, 0 0.5rem 1rem #0006;

  button {
    display: grid;
    justify-items: center;
    gap: 0;
    width: 3.5rem;
    padding: 0.2rem 0;
    border: 2px solid var(--ink);
    border-radius: 0.6rem;
    background: #e9dcc0;
    transition: translate 0.12s;
  }

  button:hover { background: var(--cream) }

  button[aria-pressed="true"] {
    background: #fff;
    box-shadow: 0 0 0 3px #ff7fae, 0 0 0 5px var(--ink);
    translate: 0 -0.25rem;
    z-index: 1;
  }

  small { color: var(--ink); font-size: 0.68rem }
  p { padding: 0.3rem 0.7rem; border-radius: 0.5rem; background: var(--cream) }
}

.wicker.crowded button { width: 2.7rem }
.wicker.crowded small { font-size: 0.6rem }
.wicker :global(canvas) { width: 80% }

.fish:enabled { background: var(--yolk) }
