.chart { position: relative; margin: 0; }
.chart:has(:focus-visible) .plot { outline: 2px solid var(--ring); outline-offset: 4px; }
.plot { position: relative; margin-left: 2rem; padding-bottom: 1.3rem; cursor: crosshair; touch-action: pan-y; user-select: none; }
.halves { position: relative; height: var(--chart-height, 7rem); }
svg { display: block; width: 100%; height: 100%; }

.half { position: relative; height: 50%; background: color-mix(in srgb, var(--side) 6%, transparent); }
.half span { position: absolute; left: 0.4rem; color: var(--side); font-size: 0.72rem; font-weight: 600; }
.half.side-player { box-shadow: 0 1px rgb(128 128 128 / 50%); }
.half.side-player span { top: 0.15rem; }
.half.side-opponent span { bottom: 0.15rem; }
polygon { fill: var(--side-fill); opacity: 0.45; }
polyline { fill: none; stroke: var(--side); stroke-width: 2; stroke-linejoin: round; vector-effect: non-scaling-stroke; }

.unseen { position: absolute; inset-block: 0; background: repeating-linear-gradient(135deg, rgb(128 128 128 / 35%) 0 1px, transparent 1px 6px); }
.tick { position: absolute; right: calc(100% + 0.25rem); translate: 0 50%; opacity: 0.8; font-size: 0.68rem; white-space: nowrap; }

.stakes { height: calc(var(--chart-height, 7rem) / 5); margin-top: 0.5rem; }
rect { fill: var(--side); }

.chart:has(.marker) { margin-top: 1.7rem; }
.marker { position: absolute; bottom: calc(100% + 6px); translate: -50%; }
.leaders { position: absolute; inset: 0; overflow: visible; stroke: white; }
.leaders line { opacity: 0.55; stroke-dasharray: 2 3; }
.leaders circle { fill: var(--side-fill); stroke-width: 1.5; }

.cursor { position: absolute; inset-block: 0 1.3rem; min-width: 2px; background: currentColor; opacity: 0.2; }

.set {
  position: absolute;
  inset: 0 0 0 auto;
  display: flex;
  align-items: end;
  overflow: hidden;
  border-left: 1px solid rgb(128 128 128 / 45%);
  opacity: 0.8;
  font-size: 0.72rem;
  text-indent: 0.3rem;
  white-space: nowrap;
}

figcaption { min-height: 2.6rem; margin-top: 0.4rem; font-size: 0.85rem; }
