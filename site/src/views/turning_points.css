.story {
  --chart-height: clamp(12rem, 24vw, 16rem);
  display: grid;
  grid-template-columns: minmax(0, 1fr);
  gap: 0.6rem;
  padding: clamp(1rem, 3vw, 2rem);
  overflow-wrap: anywhere;
}

header { margin-bottom: 0.75rem; }
h2 { font: 600 clamp(1.5rem, 4vw, 2.4rem) / 1.15 var(--font-heading); }
h3 { font: 600 1.35rem / 1.2 var(--font-heading); }
header p { margin-top: 0.3rem; color: var(--ball); }
.key { margin-top: -0.4rem; color: var(--night-muted); font-size: 0.85rem; }

.turns { display: grid; grid-template-columns: repeat(auto-fill, minmax(11.5rem, 1fr)); gap: 0.5rem; margin: 0; padding: 0; }

li {
  display: grid;
  grid-template-columns: auto 1fr;
  align-content: start;
  align-items: center;
  gap: 0.25rem 0.5rem;
  margin: 0;
  padding: 0.7rem 0.8rem;
  border-radius: 0.7rem;
  background: rgb(255 255 255 / 7%);
  line-height: 1.3;
}

li b { color: var(--side); font-size: 1.1rem; }
li p, li small { grid-column: 1 / -1; }
li small { color: var(--night-muted); font-size: 0.8rem; }
