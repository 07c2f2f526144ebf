.stamp {
  display: grid;
  place-items: center;
  flex: none;
  width: 6.4em;
  height: 6.4em;
  padding: 0.5em;
  border-radius: 0.7em 0.5em 0.8em 0.45em;
  outline: 0.12em solid var(--paper);
  outline-offset: -0.4em;
  background: var(--vermilion);
  color: var(--paper);
  font: 700 1em/1.25 var(--font-heading);
  text-align: center;
  text-transform: uppercase;
  word-spacing: 6em;
  rotate: -4deg;
}

.unearned {
  background: var(--paper-dark);
  color: var(--faint-ink);
  rotate: none;
}
