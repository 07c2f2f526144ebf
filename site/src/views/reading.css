header { display: flex; justify-content: space-between; align-items: center; margin-bottom: 0.8rem }
h2 { margin: 0; font: italic 600 1.5rem var(--font-heading) }
p { margin: 0 0 0.7rem; font-size: 0.9rem; color: var(--ink) }

.keys {
  display: block;
  columns: 2;
  column-gap: 2rem;
  padding-top: 0.8rem;
  border-top: 1px solid var(--paper-dark);
}
