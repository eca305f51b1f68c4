.figures-panel :global(table) { table-layout: fixed; }
.figure { display: flex; flex-wrap: wrap; align-items: baseline; justify-content: space-between; gap: 0.1rem 0.2rem; }
small { font-size: 0.72rem; color: var(--muted-foreground); }
.track { width: 100%; height: 4px; border-radius: 2px; background: var(--border); }
.track span { display: block; height: 100%; border-radius: inherit; background: var(--side); }
.measure { display: block; line-height: 1.2; white-space: normal; }
