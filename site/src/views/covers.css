.materials { display: flex; flex-wrap: wrap; gap: 1rem 2rem; }
.fabrics { flex: 1 1 24rem; }
.swatches { display: flex; flex-wrap: wrap; gap: 0.5rem 0; margin-top: 0.75rem; }

.swatch {
  display: flex;
  flex-direction: column;
  align-items: center;
  justify-content: start;
  gap: 0.45rem;
  width: 5.7rem;
  padding: 0.3rem 0;
  background: none;
  font-size: 0.76rem;
  line-height: 1.2;
  text-align: center;
  white-space: normal;
}

.sample {
  width: 3.3rem;
  height: 3.3rem;
  border-radius: 50%;
  box-shadow: inset 0 -0.5rem 0.8rem #0002, inset 0 0.4rem 0.7rem #fff3;
  outline-offset: 2px;
}

.swatch:hover .sample { outline: 2px solid var(--border); }
.swatch[aria-pressed="true"] .sample { outline: 2px solid var(--foreground); }
