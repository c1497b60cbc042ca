.row { align-items: end; margin: 0.5rem 0 0.75rem; }
label { flex: none; width: 7.5rem; }
.verdict { padding: 0.6rem 0.9rem; border-radius: var(--radius); background: var(--muted); }
.verdict p { margin: 0.35rem 0 0; }
