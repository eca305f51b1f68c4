b { color: var(--side); }
ul { display: flex; flex-wrap: wrap; gap: 0.4rem; margin: 0.4rem 0 0; padding: 0; list-style: none; }
li { margin: 0; padding: 0.3rem 0.5rem 0.4rem; border-radius: 0.5rem; background: color-mix(in srgb, var(--side) 9%, transparent); }
small { display: block; font-size: 0.72rem; }

.chance {
  display: inline-grid;
  place-items: center;
  width: 1.3rem;
  height: 1.3rem;
  margin-right: 0.2rem;
  border: 1.5px solid var(--side);
  border-radius: 50%;
  color: var(--side);
  font-size: 0.7rem;
  vertical-align: middle;
}

.taken { border-color: var(--side-fill); background: var(--side-fill); color: white; }
