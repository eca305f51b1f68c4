.endings { display: flex; flex: none; gap: 0.3rem; }
button { min-width: 3.2rem; min-height: 2.5rem; padding-inline: 0.7rem; border: 1px solid var(--border); border-radius: 2rem; background: var(--panel); font-size: 0.9rem; }
button[aria-pressed="true"] { border-color: var(--night); background: var(--ball); color: var(--night); }

/* A long name is shortened, so that all three buttons fit on a phone. */
.one-line { display: inline-block; max-width: min(14vw, 4.5rem); vertical-align: bottom; }

@media (width < 30rem) {
  button { padding-inline: 0.5rem; }
}
