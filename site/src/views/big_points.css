dl { display: grid; grid-template-columns: 1fr 1fr; gap: 0.5rem; margin: 0; }
dl div { display: block; padding: 0.6rem 0.8rem; border-radius: 0.7rem; background: color-mix(in srgb, var(--side) 9%, transparent); }
dt { font-size: 0.82rem; }
dd { margin: 0; color: var(--side); font-size: 1.8rem; font-weight: 700; line-height: 1.2; }
small { color: var(--muted-foreground); font-size: 0.8rem; font-weight: 400; }

.deed { color: var(--side); font-weight: 600; line-height: 1.3; white-space: normal; overflow-wrap: anywhere; }
.deed small { display: block; }

@media (max-width: 30rem) {
  .big-points :global(tr > :first-child) { display: none; }
  .big-points :global(tr > :nth-child(2)) { padding-left: 0.6rem; }
}
