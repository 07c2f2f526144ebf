.tools {
  display: grid;
  grid-template-columns: repeat(3, 1fr);
  gap: 0.4rem;
}

button {
  flex-direction: column;
  gap: 0.15rem;
  height: auto;
  padding: 0.45rem 0.2rem;
  background: var(--paper-dark);
  font-size: 0.8rem;

  &:hover:enabled { filter: brightness(0.96) }
  &[aria-pressed="true"] { background: var(--ink); color: var(--paper) }
}
