.help {
  width: min(64em, 94vw);
  max-width: none;
  padding-bottom: 0;
  /* So Page Down skips no line that was behind the footer. */
  scroll-padding-bottom: 70px;
  border: var(--edge);
  background: var(--cream);
  color: var(--ink);
  font-size: calc(0.875 * var(--chosen-rem));
}

/* This stays in view as the words scroll behind it. It doesn't grow, which leaves them more room. */
footer {
  position: sticky;
  bottom: 0;
  margin: 0;
  padding: 10px 0 14px;
  border-top: 2px solid #d9cfb6;
  background: var(--cream);

  button.primary { min-height: 42px }
}

.columns { --column-width: 18em }
h2 { outline: none }
p { margin: 0 0 0.6rem }
ul { margin: 0 0 0.6rem }

/* A small window keeps its scrollbar, so it's this that stops the page from scrolling behind. */
.help::backdrop { overflow: hidden; overscroll-behavior: contain }
