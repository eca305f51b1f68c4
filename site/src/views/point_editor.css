.miscount { display: grid; grid-template-columns: minmax(0, 1fr); gap: 0.35rem; }
.miscount legend { width: 100%; padding-top: 0.9rem; border-top: 1px solid var(--border); }
.miscount button { width: 100%; min-height: 2.5rem; white-space: normal; }
