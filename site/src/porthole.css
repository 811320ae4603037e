#drum {
  display: block;
  width: 100%;
  aspect-ratio: 1;
  border-radius: 50%;
  outline-color: #fff9;
  outline-offset: -0.4rem;
  cursor: crosshair;
  touch-action: none;
}
