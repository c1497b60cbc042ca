.masthead { display: flex; flex-wrap: wrap; align-items: center; gap: 0.5rem 1rem; }
.commands { display: flex; align-items: center; gap: 0.125rem; }

h1 {
  display: flex;
  align-items: center;
  gap: 0.5rem;
  margin: 0 auto 0 0.25rem;
  font-size: 1.45rem;
  font-weight: 500;
}

h1 :global(svg) { width: 1.6rem; height: 1.6rem; color: var(--primary-text); }

.checkout { display: flex; align-items: center; gap: 0.9rem; }
.price { margin: 0; white-space: nowrap; }
.price strong { margin-left: 0.3rem; font: 600 1.3rem var(--font-heading); }

.trial {
  display: flex;
  flex: 1 1 100%;
  flex-wrap: wrap;
  align-items: center;
  gap: 0.5rem;
  padding: 0.5rem 0.5rem 0.5rem 1rem;
  border: 1px solid var(--primary-text);
  border-radius: 1rem;
  background: var(--card);
}

.trial p { flex: 1 1 20rem; margin: 0; }

@media (width < 44rem) {
  .commands, .checkout { flex: 1 1 100%; justify-content: space-between; }
  .price { margin-left: 0.75rem; }
}
