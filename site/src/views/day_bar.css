header {
  grid-area: day;
  display: flex;
  align-items: center;
  gap: 0 1.2rem;
  padding-left: 1.2rem;
}

h2 { margin: 0; font: 600 1.35rem var(--font-heading); white-space: nowrap }
small { margin-left: 0.3rem; font: italic 1.05rem var(--font-heading); color: var(--faint-ink) }
.weather { padding-block: 0.5rem; font: inherit }
.weather small { text-decoration: underline dotted; text-underline-offset: 0.2em }

.track {
  position: relative;
  flex: 1;
  height: 6px;
  margin-inline: 0.4rem;
  border-radius: 3px;
  background: linear-gradient(90deg, #efc3ae, #f2d274 35% 60%, #dd8a58 85%, #43466f);

  span {
    position: absolute;
    top: 50%;
    translate: -50% -50%;
    display: grid;
    place-items: center;
    width: 1.7rem;
    height: 1.7rem;
    border-radius: 50%;
  }
}

.sun { background: #f5c445; color: #7a4d08 }
.shower { background: var(--water); color: white }
.buttons { display: flex; gap: 2px }
button[aria-pressed="true"] { background: var(--ink); color: var(--paper) }

@media (max-width: 900px) {
  header { gap: 0.7rem; padding-left: 0.75rem }
  h2 { font-size: 1rem }
  small { margin: 0; font-size: 0.85rem }
  .buttons { gap: 0 }
}
