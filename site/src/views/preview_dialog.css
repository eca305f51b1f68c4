.preview { width: 42rem; padding: clamp(0.9rem, 3vw, 1.5rem); }
.stack { --gap: 0.75rem; }
.boards { display: grid; grid-template-columns: repeat(auto-fit, minmax(min(16rem, 100%), 1fr)); gap: 0.5rem; }
.boards > div { padding: 0.5rem 0.6rem 0.6rem; }
h3 { margin: 0 0.2rem 0.3rem; color: var(--night-muted); font-size: 0.85rem; }
.after h3 { color: var(--ball); }

figure { min-width: 0; margin: 0; }
figcaption { color: var(--muted-foreground); font-size: 0.8rem; }
.strip { display: flex; padding-bottom: 0.4rem; overflow-x: auto; }
.strip > div { display: grid; flex: none; grid-template-rows: 1.4rem 1.4rem; gap: 0.25rem; }
.labels { align-items: center; padding-right: 0.5rem; font-size: 0.8rem; }
.mark { display: grid; place-items: center; width: 1.2rem; border-right: 3px solid transparent; }
.ends-game { border-color: var(--foreground); }
i { width: 0.7rem; height: 0.7rem; border: 2px solid var(--side); border-radius: 50%; background: var(--side); }
.gap { --side: var(--muted-foreground); border-radius: 0; }
.struck-out { background: linear-gradient(135deg, transparent 38%, var(--side) 0 62%, transparent 0); }
.left-over { background: none; }
.cross { color: var(--side); font-size: 1.3rem; line-height: 1; }
.cross.left-over { color: var(--muted-foreground); font-weight: 400; }

.consequences { margin: 0; padding-left: 1.2rem; list-style: disc; font-size: 0.92rem; }

/* One tap too many on Undo mustn't land on Apply. With one column, Undo is in the right half. */
@media (width < 56rem) {
  .buttons { flex-flow: row-reverse nowrap; }
  .buttons > button { flex: 1; min-width: 0; padding-inline: 0.5rem; white-space: normal; }
}
