main {
  display: grid;
  grid-template:
    "day title" 3.75rem
    "stage panel" minmax(0, 1fr)
    "caption panel" 3.4rem
    / minmax(0, 1fr) 22.5rem;
  height: 100dvh;
  background: var(--paper);
  color: var(--ink);
  font-variant-numeric: tabular-nums;
}

/* The title dries toward its end, as the signs do. */
h1 {
  grid-area: title;
  place-self: center start;
  margin: 0 1rem;
  font: italic 600 2rem/1.2 var(--font-heading);
  background: linear-gradient(90deg, var(--ink) 45%, #9aa3a2);
  background-clip: text;
  color: transparent;
}

.stage {
  /* The picture is 1800 units by 1000, and covers the stage. */
  --picture-unit: max(100cqw / 1800, 100cqh / 1000);
  grid-area: stage;
  position: relative;
  container-type: size;
  overflow: clip;
  border-radius: 0 0.75rem 0.75rem 0;
}

.panel {
  grid-area: panel;
  display: flex;
  flex-direction: column;
  gap: 0.5rem;
  overflow-y: auto;
  padding: 0 1rem 0.5rem;
}

.extras {
  display: flex;
  justify-content: center;
  gap: 0.25rem;
  margin-top: auto;
}
