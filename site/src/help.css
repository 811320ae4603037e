.help {
  --footer-rule: 2px;
  --above-button: 10px;
  --footer-button: 42px;
  --below-button: 14px;
  --footer: calc(var(--footer-rule) + var(--above-button) + var(--footer-button) + var(--below-button));
  width: min(64em, 94vw);
  max-width: none;
  padding-bottom: 0;
  /* So Page Down skips no line that was behind the footer. */
  scroll-padding-bottom: calc(var(--footer) + 2px);
  border: var(--edge);
  background: var(--cream);
  color: var(--ink);
  font-size: calc(0.875 * var(--chosen-rem));
}

/* This stays in view as the words scroll behind it. It doesn't grow, which leaves them more room. */
footer {
  position: sticky;
  bottom: 0;
  margin: 0;
  padding: var(--above-button) 0 var(--below-button);
  border-top: var(--footer-rule) solid #d9cfb6;
  background: var(--cream);

  button.primary { min-height: var(--footer-button) }
}

.columns { --column-width: 18em }
h2 { outline: none }
p { margin: 0 0 0.6rem }
ul { margin: 0 0 0.6rem }

/* A small window keeps its scrollbar, so it's this that stops the page from scrolling behind. */
.help::backdrop { overflow: hidden; overscroll-behavior: contain }
