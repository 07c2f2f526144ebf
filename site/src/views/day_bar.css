header {
  grid-area: day;
  container-type: inline-size;
  display: grid;
  grid-template: 1fr 1fr / auto minmax(0, 1fr) auto auto;
  align-items: center;
  gap: 0 1.2rem;
  padding-left: 1.2rem;
}

header > * { grid-row: span 2 }
h2 { margin: 0; font: 600 1.35rem var(--font-heading); white-space: nowrap }
small { margin-left: 0.3rem; font: italic 1.05rem var(--font-heading); color: var(--faint-ink) }
.weather { padding-block: 0.5rem; font: inherit }
.weather small { text-decoration: underline dotted; text-underline-offset: 0.2em }

.track {
  position: relative;
  height: 6px;
  margin-inline: 0.4rem;
  border-radius: 3px;
  background: linear-gradient(90deg, #efc3ae, #f2d274 35% 60%, #dd8a58 85%, #43466f);

  span {
    position: absolute;
    top: 50%;
    translate: -50% -50%;
    display: grid;
    place-items: center;
    width: 1.7rem;
    height: 1.7rem;
    border-radius: 50%;
  }
}

.sun { background: #f5c445; color: #7a4d08 }
.shower { background: var(--water); color: white }
.buttons { display: flex; gap: 2px }
button[aria-pressed="true"] { background: var(--ink); color: var(--paper) }

@media (max-width: 900px) {
  header { column-gap: 0.7rem; padding-left: 0.75rem }
  h2 { font-size: 1rem }
  small { margin: 0; font-size: 0.85rem }
  .buttons { gap: 0 }
}

/* A narrow bar has the track under the heading, so that it's long enough to part sun and shower. */
@container (max-width: 31rem) {
  h2 { grid-area: 1 / 1 / 2 / 4; align-self: end; line-height: 1.1 }
  .weather { margin-bottom: -1rem; padding-block: 0 1rem }
  .track { grid-area: 2 / 1 / 3 / 3; margin-right: 0; pointer-events: none }
  .track span { width: 1.15rem; height: 1.15rem; font-size: 0.75rem }
  #time-left { grid-area: 2 / 3; font-size: 0.85rem; line-height: 1 }
  .buttons { grid-area: 1 / 4 / 3 }
}
