@import "stet/look";

@palette { color: #b23a26; gray: warm }

:root {
  --font-heading: "Iowan Old Style", "Palatino Linotype", Palatino, Georgia, "Liberation Serif", serif;
  --paper: #f6f0e2;
  --paper-dark: #e8dfc9;
  --ink: #26323a;
  --faint-ink: #655f52;
  --vermilion: #b23a26;
  --water: #2f7896;
}

body {
  background: var(--paper);
  color: var(--ink);
}

dialog {
  --card: var(--paper);
  --popover: var(--paper);
  --background: var(--paper);
  width: min(36rem, 100vw - 1.5rem);
  max-width: none;
  background: var(--paper);
  color: var(--ink);
}

dialog.copybook {
  width: min(30rem, 100vw - 0.75rem);
  max-height: calc(100dvh - 0.75rem);
  padding: 0.75rem;

  @media (min-aspect-ratio: 5/4) and (min-width: 560px) { width: fit-content }
}

dialog::backdrop {
  background: rgb(20 24 48 / 0.3);
  backdrop-filter: none;
}

/* The weather's hint opens inside the day's heading. */
.outlook { font: 0.85rem/1.3 var(--font-sans); white-space: normal }
.outlook > * { padding: 0.35rem 0.7rem }

/* app.css says where the notices go, since it knows where the square is. Too many of them scroll. */
.toasts {
  --toasts-inset: var(--notices-top) 0.5rem auto auto;
  width: var(--notices-width);
  max-height: calc(100dvh - var(--notices-top)) !important;
  overflow-y: auto;
}

.toast { box-shadow: none }

/* Stet's own notices, such as that a save has failed, lie at the foot of the same space. */
.troubles {
  position: fixed;
  inset: auto 0.5rem 0 auto;
  z-index: 1;
  width: var(--notices-width);
  max-height: calc(100dvh - var(--notices-top));
  overflow-y: auto;
}

.troubles > * {
  display: flex;
  flex-wrap: wrap;
  align-items: center;
  justify-content: space-between;
  gap: 0 0.3rem;
  margin: 0 0 0.5rem;
  padding: 0.3rem 0.5rem;
  border-radius: var(--radius);
  background: var(--ink);
  color: var(--paper);
  font-size: 0.8rem;
}

.troubles button { min-height: 1.5rem; padding: 0; background: none; color: inherit; text-decoration: underline }

@media (max-height: 500px) {
  .toast { gap: 0.2rem; padding: 0.3rem 0.2rem 0.3rem 0.5rem; font-size: 0.8rem }
}

/* Beside the square in the least of windows, a notice has no room for its button at its side. */
@media (min-aspect-ratio: 5/4) and (max-width: 430px) {
  .toast { flex-wrap: wrap; font-size: 0.72rem }
}
