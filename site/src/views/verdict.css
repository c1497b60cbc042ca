.verdict {
  padding: 0.6rem 0.9rem;
  overflow-y: auto;
  border-radius: var(--radius);
  background: var(--muted);
  scrollbar-width: thin;
}

.verdict p { margin: 0.35rem 0 0; }
.clashes { margin: 0.2rem 0 0; padding-left: 1.1rem; }
.clashes li { margin: 0; }
.misfit { flex: none; margin: 0 0 0.5rem; }
