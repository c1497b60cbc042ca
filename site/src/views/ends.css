.picker { container-type: inline-size; }

header { display: flex; align-items: center; justify-content: space-between; gap: 0.5rem; }
h2 { display: flex; align-items: center; gap: 0.4rem; }

.tiles { display: grid; grid-template-columns: repeat(6, minmax(0, 1fr)); gap: 0.375rem; margin-top: 0.5rem; }

@container (width < 27rem) {
  .tiles { grid-template-columns: repeat(3, minmax(0, 1fr)); }
  header { flex-wrap: wrap; gap: 0 0.5rem; }
  .segmented button { padding-inline: 0.5rem; font-size: 0.8rem; }
}

.tile {
  display: flex;
  flex-direction: column;
  align-items: center;
  justify-content: start;
  gap: 0;
  padding: 0.3rem 0 0.4rem;
  border: 1px solid var(--border);
  border-radius: var(--radius);
  font-size: 0.74rem;
  line-height: 1.3;
  text-align: center;
  white-space: normal;
}

.tile:hover { border-color: var(--primary-text); background: var(--muted); }
.tile small { font-size: inherit; }
.picture { width: 4rem; height: 4rem; }
.faded { opacity: 0.3; filter: grayscale(1); }
