.endings { display: flex; flex: none; gap: 0.3rem; }
button { min-width: 3.2rem; min-height: 2.5rem; padding-inline: 0.7rem; border: 1px solid var(--border); border-radius: 2rem; background: var(--panel); font-size: 0.9rem; }
button[aria-pressed="true"] { border-color: var(--night); background: var(--ball); color: var(--night); }
