ul {
  display: flex;
  flex-wrap: wrap;
  justify-content: center;
  gap: 0.6rem;
  margin: 0 0 1rem;
  padding: 0;
}

li { display: grid; justify-items: center; gap: 0.3rem; margin: 0; font-size: 0.62rem }
small { font-size: 0.72rem; color: var(--faint-ink) }
