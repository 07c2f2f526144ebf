.evening { display: grid; gap: 1rem }
header { display: flex; justify-content: space-between; align-items: center; gap: 1rem }
section { padding-top: 0.9rem; border-top: 1px solid var(--paper-dark) }
h2, h3 { margin: 0 0 0.3rem; font: italic 600 1.15rem/1.3 var(--font-heading) }
h2:focus { outline: none }
p { margin: 0; font-size: 0.88rem; color: var(--faint-ink) }

#earned {
  margin-bottom: 0.3rem;
  font: 600 clamp(1.5rem, 6vw, 2.2rem)/1.1 var(--font-heading);
  color: var(--ink);
}

ul {
  display: grid;
  grid-template-columns: repeat(auto-fill, minmax(9rem, 1fr));
  gap: 0.5rem;
  margin: 0.5rem 0 0;
  padding: 0;
}

li { display: grid; grid-template-columns: auto 1fr; gap: 0 0.3rem; margin: 0; line-height: 1.3 }
li :global(svg) { grid-row: span 2 }
small { font-size: 0.72rem; color: var(--water) }

#copybook-hint { color: var(--vermilion) }
.choices { display: flex; flex-wrap: wrap; gap: 0.5rem }
.choices button { flex: auto }
.choices button:not(.primary) { background: var(--paper-dark) }

.pressed { font-size: 0.85rem }

@media (prefers-reduced-motion: no-preference) {
  .pressed { animation: press 0.35s 0.4s ease-in backwards }
}

@keyframes press {
  from { scale: 1.5; opacity: 0 }
}
