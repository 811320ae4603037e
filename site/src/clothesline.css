.count {
  grid-area: count;
  align-self: center;
  margin: 0;
  color: var(--cream);
  font-size: 1rem;
  text-align: center;
}

/* These are always two lines, so that nothing moves as the numbers grow. */
.figures {
  display: grid;
  grid-template-columns: auto auto;
  justify-content: center;
  gap: 0 0.8em;
  font-weight: 700;
  line-height: 1.3;

  h2, p { margin: 0; color: inherit; font: inherit; white-space: nowrap }
}

#next-catch { grid-column: 1 / -1 }

/* In a small window of any width, they have to fit beside Fish out. */
@container small-window (width > 0) {
  .figures { font-size: clamp(0.7rem, 4.1cqw, 0.875rem) }
}

ul {
  grid-area: line;
  display: flex;
  flex-wrap: wrap;
  margin: 0.7rem 0 0;
  padding: 0;
}

li {
  position: relative;
  flex: 1 0 20%;
  height: 4.4rem;
  margin: 0;
  border-top: 2px solid var(--cream);
  list-style: none;
}

/* The peg. */
li::after {
  content: "";
  position: absolute;
  inset: -0.7rem auto auto calc(50% - 0.3rem);
  width: 0.6rem;
  height: 1.4rem;
  border: 2px solid var(--ink);
  border-radius: 3px;
  background: #e3b26b;
}

li div {
  display: flex;
  justify-content: center;
  transform-origin: top;
  /* The delay is the time that a pair takes to go down the vent. */
  animation: hang 0.9s 1s backwards;
}

li :global(canvas) {
  width: 2.6rem;
  margin: 0 -0.7rem 0 -1.2rem;
  transform-origin: top;
}

li :global(canvas:first-child) { rotate: 9deg }
li :global(canvas:last-child) { rotate: -9deg }

/* A short window has room for only one line. */
@media (height < 44rem) {
  li { flex-basis: 0; min-width: 0; height: 2.3rem }
  li :global(canvas) { width: 1.6rem; margin: 2px -0.45rem 0 -0.75rem }
}

@keyframes hang {
  0% { scale: 0; rotate: 50deg }
  30% { scale: 1.2; rotate: -22deg }
  60% { scale: 1; rotate: 12deg }
  80% { rotate: -5deg }
}
