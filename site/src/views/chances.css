.chances { display: grid; grid-template-columns: repeat(2, minmax(0, 1fr)); gap: 0.4rem 1rem; }
.chances p { display: flex; align-items: baseline; gap: 0.5rem; color: var(--side); font-weight: 600; }
.chances p.side-opponent { justify-content: end; }
.chances b { font-size: 1.8rem; line-height: 1; font-variant-numeric: tabular-nums; }

.bar { grid-column: 1 / -1; height: 0.6rem; overflow: hidden; border-radius: 1rem; background: var(--side-fill); }
.bar div { height: 100%; background: var(--side-fill); box-shadow: 2px 0 var(--panel); transition: width 300ms; }
.next-point { font-size: 0.9rem; }

.strengths { display: grid; grid-template-columns: minmax(0, 1fr); gap: 0.9rem; }
.strength { display: grid; grid-template-columns: 5rem minmax(0, 1fr) 2.5rem; align-items: center; gap: 0.6rem; }
.strength b { text-align: right; }
