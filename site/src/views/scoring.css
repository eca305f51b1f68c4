.scoring { display: grid; grid-template-columns: minmax(0, 1fr); gap: 0.5rem; }
.stage { display: grid; grid-template-columns: minmax(0, 1fr); gap: 0.4rem; padding: clamp(0.6rem, 2vw, 1.1rem); }

.umpire { display: flex; flex-direction: column; justify-content: center; gap: 0.2rem; height: 4.4rem; text-align: center; }
.call { font: 600 clamp(1.35rem, 4vw, 1.9rem) / 1.1 var(--font-heading); }
.instructions { display: flex; justify-content: center; gap: 0.4rem; }

.instructions span {
  display: flex;
  padding: 0.05rem 0.7rem;
  border-radius: 1rem;
  background: var(--ball);
  color: var(--night);
  font-size: 0.875rem;
  font-weight: 700;
  white-space: pre;
}

/* Once the court has gone the call may grow, as one that names both players has to. */
.umpire:last-child { height: auto; min-height: 4.4rem; }

/* Only a name may be shortened to make them fit. */
.instructions span:has(.name) { min-width: 0; }
.instructions .name { font-weight: inherit; }

@media (width < 30rem) {
  .instructions:has(span:nth-child(3)) span { padding-inline: 0.4rem; font-size: 0.75rem; }
}

.pair { display: grid; grid-auto-flow: column; grid-auto-columns: minmax(0, 1fr); gap: 0.5rem; }
.minor > * { min-height: 3rem; padding: 0 0.25rem; border: 1px solid var(--border); border-radius: 0.8rem; font-size: 1rem; line-height: 1.15; white-space: normal; }
.minor > :where(:not(.primary)) { background: var(--panel); }
.minor > .armed { background: var(--ball); border-color: var(--night); color: var(--night); }

.point {
  display: flex;
  flex-direction: column;
  gap: 0.2rem;
  height: clamp(6.5rem, 19dvh, 10rem);
  border: 0;
  border-radius: 1.1rem;
  background: var(--side-fill);
  box-shadow: inset 0 -5px 0 rgb(0 0 0 / 22%);
  color: white;
  transition: scale 80ms;
}

.point:active { scale: 0.97; }
.point strong { max-width: 100%; font-size: clamp(1.5rem, 6vw, 2.2rem); line-height: 1.2; }
.point .long { font-size: clamp(1.1rem, 4vw, 1.6rem); white-space: normal; overflow-wrap: anywhere; }
.point small { padding: 0.1rem 0.7rem; border-radius: 1rem; color: inherit; font-size: 0.9rem; }
.point .stake { background: white; color: var(--side-fill); font-weight: 700; }

.last-point { display: flex; align-items: center; justify-content: center; gap: 0.6rem; min-height: 2.5rem; }
.last-point:empty { display: none; }
.last-point > span { color: var(--muted-foreground); font-size: 0.9rem; }

@media (width < 30rem) {
  .last-point { flex-direction: column; gap: 0.1rem; min-height: 4rem; }
  .last-point > span { max-width: 100%; }
}
