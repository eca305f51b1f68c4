.court { position: relative; }
svg { display: block; width: 100%; height: clamp(5.5rem, 36dvh - 9rem, 12rem); }
button { position: absolute; right: -0.4rem; top: -0.75rem; color: var(--night-muted); }

.surface { fill: #1f6b50; }
.target { fill: var(--ball); opacity: 0.35; }
.lines { fill: none; stroke: #eaf5ee; stroke-width: 0.35; }
.net { stroke: white; stroke-width: 0.9; }

.figure circle { fill: var(--side-fill); stroke: white; stroke-width: 0.45; }
.figure .ball { fill: var(--ball); stroke: var(--night); }
text { fill: white; font-size: 5px; font-weight: 700; text-anchor: middle; dominant-baseline: central; }

@media (prefers-reduced-motion: no-preference) {
  .figure { transition: translate 450ms ease-in-out; }
}
