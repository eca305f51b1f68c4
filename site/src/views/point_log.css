.log { display: grid; grid-template-columns: minmax(0, 1fr); gap: 1rem; }
.log > p { font-size: 0.9rem; }
.leftovers { border: 2px dashed light-dark(#a87400, #e2b341); }

.game { display: grid; gap: 0.5rem 1rem; padding-top: 0.9rem; border-top: 1px solid var(--border); }
h3 { font-size: 1rem; overflow-wrap: anywhere; }
h3 small { margin-right: 0.25rem; color: var(--muted-foreground); font-weight: 400; }
.chips { display: grid; grid-template-columns: repeat(auto-fill, minmax(4rem, 1fr)); gap: 0.25rem; }

.point-chip {
  display: flex;
  flex-direction: column;
  align-items: center;
  justify-content: start;
  gap: 0;
  min-height: 2.9rem;
  padding: 0.3rem 0.15rem;
  border-top: 3px solid var(--side);
  border-radius: 0.2rem 0.2rem 0.5rem 0.5rem;
  background: color-mix(in srgb, var(--side) 11%, transparent);
  font-size: 0.9rem;
  line-height: 1.25;
  text-align: center;
}

.point-chip:hover { background: color-mix(in srgb, var(--side) 24%, transparent); }
.winner { max-width: 100%; color: var(--side); font-size: 0.72rem; font-weight: 600; }
.point-chip small { font-size: 0.68rem; line-height: 1.2; }

.gap-chip, .retirement-chip {
  display: grid;
  grid-column: 1 / -1;
  justify-content: start;
  gap: 0;
  min-height: 2.9rem;
  padding: 0.3rem 0.7rem;
  border: 2px dashed var(--muted-foreground);
  border-radius: 0.5rem;
  font-size: 0.9rem;
  line-height: 1.25;
  text-align: start;
  white-space: normal;
  overflow-wrap: anywhere;
}

.gap-chip:hover, .retirement-chip:hover { background: rgb(128 128 128 / 14%); }
.gap-chip small { font-size: 0.72rem; }
.retirement-chip { align-items: center; border: 2px solid var(--side); }

@media (min-width: 44rem) {
  .game { grid-template-columns: 11rem 1fr; }
  h3 small { display: block; }
  .chips { grid-template-columns: repeat(auto-fill, 4.6rem); }
}
