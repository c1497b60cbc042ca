.chain {
  display: flex;
  justify-content: safe center;
  margin: 0;
  padding: 0.2rem;
  overflow-x: auto;
  list-style: none;
  scrollbar-width: thin;
}

li { display: flex; flex: none; align-items: center; margin: 0; }
svg { width: 14px; fill: none; stroke: var(--muted-foreground); stroke-width: 1.3; }
li + li .pin { margin-left: -7px; }
.bare { stroke: var(--destructive); stroke-width: 1.8; }
.link-in-chain { border: 1px solid var(--border); border-radius: 1rem; background: var(--card); }
.link-in-chain:hover, .link-in-chain[aria-expanded="true"] { border-color: var(--primary-text); }
.dot { flex: none; width: 0.7rem; height: 0.7rem; border-radius: 50%; box-shadow: inset 0 0 0 1px #0002; }
small { margin-left: auto; padding-left: 1rem; }
