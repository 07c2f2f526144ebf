.signs {
  display: grid;
  gap: 2px;
}

button {
  display: grid;
  grid-template-columns: auto auto 1fr auto;
  gap: 0 0.6rem;
  align-items: baseline;
  padding: 0.25rem 0.5rem 0.25rem 0.3rem;
  border: 1px solid transparent;
  border-radius: 0.6rem;
  line-height: 1.3;
  text-align: start;

  &:hover:enabled { background: var(--paper-dark) }
  &:disabled { opacity: 0.6 }

  &[aria-pressed="true"]:enabled {
    border-color: var(--ink);
    background: #fffdf6;
  }
}

.tile {
  position: relative;
  grid-row: span 2;
  align-self: center;
  display: grid;
  place-items: center;
  width: 44px;
  height: 44px;
  border-bottom: 3px solid;
  border-radius: 0.4rem;
  background: #d8d3c6;
}

kbd {
  all: unset;
  position: absolute;
  top: 1px;
  left: 3px;
  font-size: 0.6rem;
  color: var(--faint-ink);
}

strong { font: 600 1.1rem/1.3 var(--font-heading) }
.cost { font-size: 0.85rem; font-weight: 600; color: var(--water) }
.written { font-size: 0.75rem; color: var(--faint-ink) }
small { grid-column: 2 / -1; font-size: 0.8rem; color: var(--faint-ink) }

/* The signs become a row of tiles, and the chosen one is described below them. */
@media (max-aspect-ratio: 5/4), (max-width: 660px) {
  .signs {
    position: relative;
    order: -1;
    grid-template-columns: repeat(7, minmax(0, 1fr));
    padding-bottom: 1.4rem;
  }

  button { grid-template-columns: 1fr; justify-items: center; padding: 0.15rem 0 }
  strong { font-size: 0.8rem }
  .cost { font-size: 0.65rem; white-space: nowrap }
  kbd, small, .written { display: none }

  [aria-pressed="true"] {
    small, .written { display: block; position: absolute; bottom: 0 }
    small { left: 0.2rem; justify-self: start; grid-column: auto; text-align: start }
    .written { right: 0.2rem }
  }
}
