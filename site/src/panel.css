header {
  display: flex;
  align-items: center;
  justify-content: space-between;
  padding: 0.6rem 3cqw 0.75rem;
  border-bottom: var(--edge);
  border-radius: 1.4rem 1.4rem 0 0;
  background: linear-gradient(var(--cream), #eadcb9);
}

dl, .switches {
  display: flex;
  gap: 1.5cqw;
  margin: 0;
}

dt {
  color: var(--ink);
  font-size: 0.65rem;
  font-weight: 700;
  letter-spacing: 0.1em;
  text-transform: uppercase;
}

dd {
  display: flex;
  align-items: center;
  height: 2.4rem;
  margin: 0;
  font-family: ui-monospace, monospace;
  font-weight: 700;
}

.readout dd {
  justify-content: end;
  min-width: calc(5ch + 0.8rem);
  padding: 0 0.4rem;
  border-radius: 0.4rem;
  background: var(--ink);
  color: #7dffc4;
  font-size: clamp(1rem, 4.6cqw, 1.55rem);
  text-shadow: 0 0 8px color-mix(in srgb, currentColor 30%, transparent);
}

/* A shift's score can run to six figures. */
.shift .readout dd { font-size: clamp(0.9rem, 3.8cqw, 1.55rem) }
.shift #score { min-width: calc(7ch + 0.8rem) }

.hurry dd { color: #ff8272 }

.dial dd {
  gap: 0.35rem;
  width: 5.2rem;
}

.knob {
  flex: none;
  width: 2.2rem;
  aspect-ratio: 1;
  border: var(--edge);
  border-radius: 50%;
  background: linear-gradient(#e4573d 0 0) top / 4px 55% no-repeat, #fff;
}

.switches button {
  width: 2.6rem;
  border-radius: 50%;
}

@container (width < 36rem) {
  .knob { display: none }
  .dial dd { width: 2.6rem }
}

@container (width < 29rem) {
  header { padding-block: 0.25rem 0.35rem }
  dd { height: 1.8rem }
  .dial { display: none }
}

@container (width < 21rem) {
  .switches button { width: 2.2rem; min-width: 0; height: 2.2rem; min-height: 0 }
}
