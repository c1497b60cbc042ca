.verdict { padding: 0.6rem 0.9rem; border-radius: var(--radius); background: var(--muted); }
.verdict p { margin: 0.35rem 0 0; }
.clashes { margin: 0.2rem 0 0; padding-left: 1.1rem; }
