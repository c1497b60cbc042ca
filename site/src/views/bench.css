.bench {
  padding: 0.15rem 1rem 0.85rem;
  border: 1px solid var(--border);
  border-radius: 1rem;
  background: var(--card);
}

/* The panels are all one height, so that the pictures don't jump from tab to tab. */
.panel { min-height: 9.6rem; margin: 0.65rem 0 0; padding: 0; }
.panel :global(h2) { margin: 0; font: 500 1.15rem/2rem var(--font-heading); }
