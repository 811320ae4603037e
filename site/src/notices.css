article {
  position: absolute;
  z-index: 2;
  top: 50%;
  left: 50%;
  translate: -50% -50%;
  display: grid;
  gap: 0.7rem;
  width: min(23rem, 90%);
  padding: 1.2rem;
  border: var(--edge);
  border-radius: 0.4rem;
  background: var(--cream);
  box-shadow: 0 0.6rem 1.5rem #0008;
  text-align: center;
  rotate: -1.2deg;
  animation: stick-on 0.25s ease-out;
}

/* This one keeps clear of the tumbling socks. */
article.low {
  inset: auto 4% 7% auto;
  width: min(19rem, 92%);
  translate: none;
}

/* A strip of tape. */
article::before {
  content: "";
  position: absolute;
  inset: -0.8rem 36% auto;
  height: 1.4rem;
  background: #ff9dc1dd;
  rotate: 3deg;
}

h2 { font-size: 1.2rem; font-weight: 800 }
h2, p, ul, dl, dd { margin: 0 }

ul {
  display: grid;
  gap: 0.2rem;
  padding: 0;
}

li {
  display: flex;
  align-items: center;
  gap: 0.5rem;
  color: #6a6f7d;
  text-align: left;
}

li :global(svg) { width: 1.6rem; height: 1.6rem }
li.met { color: var(--ink) }
li.met :global(svg) { fill: var(--yolk) }

.rating { justify-self: center }
.rating :global(svg) { width: 2rem; height: 2rem }

dl {
  display: block;
  padding-top: 0.5rem;
  border-top: 2px dashed #0004;
  font-family: ui-monospace, monospace;

  div { display: flex; justify-content: space-between }
  div:last-child { font-size: 1.2rem; font-weight: 700 }
  dt { color: inherit; font: inherit }
}

footer {
  display: flex;
  gap: 0.6rem;

  button { flex: 1 }
}

/* The receipt has to fit on the smallest door. */
@container (width < 21rem) {
  article { gap: 0.4rem; padding: 0.8rem }
  footer button { padding-inline: 0.4rem }
}

@keyframes stick-on {
  from { opacity: 0; scale: 1.1 }
}
