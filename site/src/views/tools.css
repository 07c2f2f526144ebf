.tools {
  display: flex;
  flex-wrap: wrap;
  gap: 0.25rem;
}

button {
  flex: 1;
  flex-direction: column;
  justify-content: start;
  gap: 0.15rem;
  min-width: min-content;
  height: auto;
  padding: 0.25rem 0.2rem;
  background: var(--paper-dark);
  font-size: 0.75rem;
  line-height: 1.1;
  white-space: normal;

  &:hover:enabled { filter: brightness(0.96) }
  &[aria-pressed="true"] { background: var(--ink); color: var(--paper) }
}
