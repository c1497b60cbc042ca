.order { width: min(46rem, 100vw); max-width: none; padding-bottom: 0; }
.order > *, .parts { flex: none; }
header { display: flex; align-items: center; justify-content: space-between; }
h2 { margin: 0; font: 500 1.7rem var(--font-heading); }

.summary { display: grid; grid-template-columns: max-content 1fr; gap: 0.3rem 1.25rem; margin: 0.5rem 0; }
dt { color: var(--muted-foreground); }
dd { margin: 0; }

footer {
  position: sticky;
  z-index: 2;
  bottom: 0;
  display: flex;
  flex-flow: row wrap;
  align-items: center;
  gap: 0.5rem;
  padding: 0.8rem 0;
  background: inherit;
}

.total { margin: 0 0 0 auto; }
.total strong { margin-left: 0.4rem; font: 600 1.6rem var(--font-heading); }

@media print {
  button { display: none; }
  footer { position: static; }
}
