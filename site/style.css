@import "stet/look";

@palette { color: #b23a26; gray: warm }

:root {
  --font-heading: "Iowan Old Style", "Palatino Linotype", Palatino, Georgia, "Liberation Serif", serif;
  --paper: #f6f0e2;
  --paper-dark: #e8dfc9;
  --ink: #26323a;
  --faint-ink: #655f52;
  --vermilion: #b23a26;
  --water: #2f7896;
}

body {
  background: var(--paper);
  color: var(--ink);
}

dialog {
  --card: var(--paper);
  --popover: var(--paper);
  --background: var(--paper);
  width: min(36rem, 100vw - 1.5rem);
  max-width: none;
  background: var(--paper);
  color: var(--ink);
}

dialog::backdrop {
  background: rgb(20 24 48 / 0.3);
  backdrop-filter: none;
}

.toasts { --toasts-inset: 4.5rem auto auto 1rem }
