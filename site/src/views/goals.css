.goals { display: grid; gap: 0.7rem; margin-top: 0.5rem }

label {
  grid-template-columns: 1fr auto;
  align-items: baseline;
  gap: 0.25rem;
}

span { font: italic 1rem var(--font-heading) }
small { grid-column: 2; font-size: 0.75rem; color: var(--faint-ink) }
progress { grid-column: span 2; width: 100%; height: 4px }
