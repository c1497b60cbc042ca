.fitting { display: grid; grid-template-columns: minmax(0, 1fr); gap: 1rem 1.5rem; }
.fitting :global(label) { gap: 0.1rem; min-width: 0; font-size: 0.76rem; white-space: nowrap; }
.fitting :global(:is(input, select)) { width: 100%; min-width: 0; font-size: 0.875rem; }

/* A phone would zoom in on a field with smaller text. */
@media (pointer: coarse) {
  .fitting :global(:is(input, select)) { font-size: 1rem; }
}

.fields { display: grid; grid-template-columns: repeat(2, minmax(0, 1fr)); gap: 0.4rem; margin: 0.2rem 0 0.4rem; }
.judging { display: grid; grid-template-rows: auto minmax(0, 1fr); }

/* Long lists scroll, so that the plan keeps its size and stays in sight. */
@media (width >= 44rem) {
  .fitting { grid-template: auto 13.5rem / repeat(2, minmax(0, 1fr)); }
}

@media (width >= 72rem) {
  .fitting { grid-template: 13.5rem / 9.5rem 15.5rem minmax(28rem, 3fr) minmax(0, 2fr); }
}
