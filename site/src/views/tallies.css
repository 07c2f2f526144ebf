.tallies {
  display: grid;
  grid-template: auto 1.1rem / 1fr 1fr;
  gap: 0.35rem 0.5rem;
}

section {
  position: relative;
  isolation: isolate;
  overflow: hidden;
  padding: 0.45rem 0.7rem;
  border-radius: 0.6rem;
  background: var(--paper-dark);
}

h2, p {
  margin: 0;
  font: 400 0.75rem/1.4 var(--font-sans);
  font-variant-numeric: tabular-nums;
  white-space: nowrap;
}

h2 { letter-spacing: 0.08em; text-transform: uppercase; font-size: 0.68rem }

.figure {
  font: 600 1.65rem/1.15 var(--font-heading);
  font-variant-numeric: lining-nums tabular-nums;
}

.level {
  position: absolute;
  inset: auto 0 0;
  z-index: -1;
  background: #b3d6e0;
  transition: height 0.3s;
}

#volunteers { grid-column: span 2; color: var(--faint-ink) }
