.spread {
  display: grid;
  gap: 0.5rem;

  :global([role="tablist"]) { display: grid; grid-template-columns: repeat(4, 1fr); gap: 0; margin: 0 }
  :global([role="tab"]) { justify-content: center; height: 2.3rem; min-height: 0; margin: 0; padding: 0; font-size: 0.85rem }
  :global([role="tabpanel"]) { margin: 0; padding: 0 }
}

header { display: flex; justify-content: space-between; align-items: center; padding-right: 0.3rem }
h2 { margin: 0; font: italic 600 1.5rem var(--font-heading) }

.summary { display: grid; margin: 0; font-size: 0.82rem; line-height: 1.35; color: var(--faint-ink) }
strong { color: var(--vermilion) }

.palette {
  display: grid;
  grid-template-columns: repeat(8, minmax(0, 1fr));

  button {
    display: grid;
    justify-items: center;
    gap: 0;
    padding: 0.15rem 0;
    border: 1px solid transparent;
    border-radius: 0.5rem;
    font-size: 0.65rem;

    &:hover:enabled { background: var(--paper-dark) }
    &:disabled { opacity: 0.5 }
    &[aria-pressed="true"]:enabled { border-color: var(--ink); background: #fffdf6 }
  }
}

.tile { display: grid; place-items: center; height: 34px; grid-template-rows: 34px }
.tile :global(svg) { max-width: 34px; max-height: 34px }

.sheet {
  display: grid;
  grid-template: repeat(7, minmax(0, 1fr)) / repeat(7, minmax(0, 1fr));
  gap: 2px;
  aspect-ratio: 1;
  user-select: none;
  touch-action: manipulation;

  button {
    position: relative;
    width: auto;
    height: auto;
    min-width: 0;
    min-height: 0;
    padding: 0;
    border: 1px solid #cfc6b0;
    border-radius: 10%;
    background: #fffdf6;

    &.unswept { border-color: transparent; background: #eddfb4 }
    &:hover { border-color: var(--ink) }
    &:focus-visible { z-index: 1; outline: 3px solid var(--ink); outline-offset: 0 }
  }
}

.sign { position: absolute; inset: 16% 4% 2% 14% }
.sign :global(svg) { display: block; width: 100%; height: 100% }
b { position: absolute; top: 2px; left: 3px; font-size: 0.7rem; line-height: 1 }

.whole-page { display: flex; flex-wrap: wrap; align-self: end; gap: 0.3rem }
.whole-page > :global(button) { flex: auto; padding-inline: 0.4rem; background: var(--paper-dark); font-size: 0.8rem }

/* In a wide window the square has a column to itself, so that all of it shows at once. */
@media (min-aspect-ratio: 5/4) and (min-width: 560px) {
  .spread {
    grid-template: repeat(4, auto) 1fr / min(32rem, 100dvh - 3rem, 100vw - 21rem) 17.5rem;
    column-gap: 1rem;

    :global([role="tabpanel"]) { grid-area: 1 / 1 / -1 }
  }

  @media (min-height: 501px) {
    .spread { row-gap: 1rem }
    .palette { grid-template-columns: repeat(4, 1fr) }
    .palette button { padding-block: 0.4rem; font-size: 0.8rem }
  }
}
