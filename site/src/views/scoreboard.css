.scoreboard { display: grid; grid-template-columns: minmax(0, 1fr); gap: 2px; margin: 0; padding: 0; border-radius: 0.6rem; overflow: hidden; font-size: 1.4rem; }
.crowded { font-size: 1.15rem; }

li {
  display: flex;
  align-items: center;
  gap: 0.5rem;
  margin: 0;
  padding-left: 0.7rem;
  border-left: 5px solid var(--side);
  background: rgb(255 255 255 / 8%);
  line-height: 2.5rem;
}

.name { font-size: 1.1rem; font-weight: 600; }
.ball { flex: none; width: 0.7rem; height: 0.7rem; border-radius: 50%; background: var(--ball); }
.figures { display: flex; margin-left: auto; font-variant-numeric: tabular-nums; }
b { width: 1.65em; text-align: center; font-weight: 700; }
sup { font-size: 0.5em; line-height: 0; }
.lost { color: var(--night-muted); font-weight: 400; }
.points { width: 2.4em; background: var(--ball); color: var(--night); }
