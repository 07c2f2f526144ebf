.tools {
  display: flex;
  flex-wrap: wrap;
  gap: 0.25rem;
}

button {
  flex: auto;
  flex-direction: column;
  gap: 0.15rem;
  height: auto;
  padding: 0.45rem 0.2rem;
  background: var(--paper-dark);
  font-size: 0.75rem;

  &:hover:enabled { filter: brightness(0.96) }
  &[aria-pressed="true"] { background: var(--ink); color: var(--paper) }
}
