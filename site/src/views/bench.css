.bench {
  padding: 0.75rem 1rem 1rem;
  border: 1px solid var(--border);
  border-radius: 1rem;
  background: var(--card);
}

.halves {
  display: grid;
  grid-template-columns: repeat(auto-fit, minmax(min(22rem, 100%), 1fr));
  gap: 1rem 2rem;
}
