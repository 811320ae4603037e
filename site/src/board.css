nav {
  grid-area: loads;
  align-self: start;
  display: grid;
  gap: 0;
  padding: 0.6rem 0.4rem;
  border: 0.45rem solid #c98f47;
  border-radius: 0.5rem;
  outline: var(--edge);
  background: repeating-linear-gradient(#252a3c 0 5px, var(--ink) 0 7px);
  box-shadow: 0 0.7rem 1rem #0007;
  font-size: var(--chosen-rem);
}

h2 {
  margin: 0.2rem 0 0.5rem;
  color: var(--yolk);
  font-size: 0.8em;
  letter-spacing: 0.2em;
  text-align: center;
  text-transform: uppercase;
}

button {
  display: flex;
  align-items: center;
  justify-content: space-between;
  padding: clamp(0.1rem, 4dvh - 1.5rem, 0.5rem) 0.5rem;
  border-radius: 0.4rem;
  color: var(--cream);
  font-size: 0.9em;
  line-height: 1.25;
  text-align: left;

  &:hover { background: #fff2 }
  &[aria-current="true"] { background: var(--cream); color: var(--ink) }
}

small {
  display: block;
  color: inherit;
  font-size: 0.8em;
  opacity: 0.8;
}
