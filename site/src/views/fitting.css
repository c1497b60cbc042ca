.row { align-items: end; margin: 0.5rem 0 0.75rem; }
.row :global(label) { flex: none; width: 7.5rem; }
