.home {
  display: grid;
  gap: 1rem;
  grid-template-columns: minmax(0, 1fr);
  padding-block: 0.75rem 3rem;
}

.hero {
  display: flex;
  flex-direction: column;
  gap: 1rem;
  padding: clamp(1.25rem, 4vw, 2.5rem);
}

h1 { font-size: clamp(1.9rem, 5vw, 3.1rem); line-height: 1.05; }
h1 em { color: var(--ball); white-space: nowrap; }
.hero > p { max-width: 34rem; font-size: 1.05rem; color: var(--night-muted); }
.start { width: 100%; min-height: 3rem; font-size: 1.05rem; }

.sample { --chart-height: clamp(6rem, 13vw, 10rem); display: grid; gap: 0.5rem; margin-top: auto; }
.sample p { font-size: 0.9rem; }
.sample button { justify-self: start; min-height: 2.6rem; background: var(--ball); color: var(--night); font-weight: 600; }

@media (min-width: 56rem) {
  .home { grid-template-columns: minmax(0, 1fr) 25rem; gap: 1.25rem; padding-top: 2.5rem; }
}
