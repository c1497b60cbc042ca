.obstacles { display: flex; flex-direction: column; container-type: inline-size; }
header { display: flex; align-items: center; justify-content: space-between; }
ol { margin: 0; padding: 0; overflow-y: auto; list-style: none; scrollbar-width: thin; }

li {
  display: grid;
  grid-template-columns: 1rem 6.8rem repeat(4, minmax(0, 1fr)) auto;
  align-items: end;
  gap: 0.2rem 0.4rem;
  margin: 0;
  padding: 0.2rem;
}

li > button { grid-area: 1 / -2; }
.letter { line-height: 2rem; }

/* The kind has a line to itself, above the numbers. */
@container (width < 28rem) {
  li { grid-template-columns: 1rem repeat(4, minmax(0, 1fr)); padding-block: 0.5rem; }
  li > :global(label:first-of-type) { grid-column: span 3; }
  li > button { justify-self: end; }
  .letter { grid-row: span 2; align-self: center; }
}
