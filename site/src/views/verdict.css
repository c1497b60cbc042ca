.verdict {
  padding: 0.2rem 0.9rem 0.4rem;
  overflow-y: auto;
  border-radius: var(--radius);
  background: var(--muted);
  scrollbar-width: thin;
}

.verdict p { margin: 0.15rem 0 0; line-height: 1.25; }
.clashes { margin: 0.2rem 0 0; padding-left: 1.1rem; }
.clashes li { margin: 0; }
.alert { flex: none; margin: 0 0 0.5rem; }
