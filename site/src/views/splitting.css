.choices { display: grid; align-content: start; justify-items: start; gap: 0.8rem; }
.segmented { flex-wrap: wrap; }
.pair { display: grid; grid-template-columns: 1fr 1fr; gap: 0.5rem; }
.half { padding: 0.6rem 0.9rem; border-radius: var(--radius); background: var(--muted); }
.half :global(.sketch) { width: auto; max-width: 100%; height: 3.4rem; margin-bottom: 0.4rem; }
.half h3 { margin: 0; font-size: 0.95rem; }
.half p { margin: 0.15rem 0 0; }
