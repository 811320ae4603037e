.help {
  width: min(46rem, 94vw);
  max-width: none;
  border: var(--edge);
  background: var(--cream);
  color: var(--ink);
  font-size: calc(0.875 * var(--chosen-rem));
}

.columns { --column-width: 16rem }
h2 { outline: none }
p { margin: 0 0 0.6rem }
ul { margin: 0 0 0.6rem }

/* A small window keeps its scrollbar, so it's this that stops the page from scrolling behind. */
.help::backdrop { overflow: hidden; overscroll-behavior: contain }
