main { padding-bottom: 3rem; }
main :global([role="tablist"]) { margin: 0; }
main :global([role="tab"]) { flex: 1; justify-content: center; max-width: 9rem; }
.part { margin: 0; padding-top: clamp(0.5rem, 1.5vw, 1rem); }
.alert { display: flex; align-items: center; justify-content: space-between; margin-bottom: 0.5rem; }

.keys { display: none; }

@media (min-width: 56rem) {
  .keys { display: flex; flex-wrap: wrap; grid-column: 1 / -1; justify-content: center; gap: 0.5rem 1.5rem; color: var(--muted-foreground); font-size: 0.85rem; }
}
