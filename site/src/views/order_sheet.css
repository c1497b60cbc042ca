.order { width: min(46rem, 100vw); max-width: none; padding-bottom: 0; }
.order > *, .parts { flex: none; }
header { display: flex; align-items: center; justify-content: space-between; }
h2 { margin: 0; font: 500 1.7rem var(--font-heading); }

.overview { display: flex; flex-wrap: wrap; align-items: center; gap: 0.5rem 1.5rem; margin: 0.5rem 0; }
.overview :global(.sketch) { width: 12rem; height: 6.5rem; }
.in-room { break-inside: avoid; }
.in-room dl { display: block; flex: 1 1 11rem; margin: 0; }
.in-room dd { margin-bottom: 0.5rem; }
.parts { margin-top: 0.75rem; }
.parts :global(td) { height: auto; padding-block: 0.22rem; }

.summary {
  display: grid;
  flex: 1 1 16rem;
  grid-template-columns: max-content 1fr;
  align-items: baseline;
  gap: 0.3rem 1.25rem;
  margin: 0.5rem 0;
}

dt { color: var(--muted-foreground); }
dd { margin: 0; }

footer {
  position: sticky;
  z-index: 2;
  bottom: 0;
  display: flex;
  flex-flow: row wrap;
  align-items: center;
  gap: 0.5rem;
  padding: 0.8rem 0;
  border-top: 1px solid var(--border);
  background: inherit;
}

.total { margin: 0 0 0 auto; }
.total strong { margin-left: 0.4rem; font: 600 1.6rem var(--font-heading); }

/* A phone does without the columns for the category and the price of one. */
@media screen and (width < 34rem) {
  .parts :global(tr > :is(:nth-child(2), :nth-child(4))) { display: none; }
}

@media print {
  .order { width: auto; margin: 0; }
  button { display: none; }
  footer { position: static; }
}
