main { padding-bottom: 3rem; }
header { display: flex; align-items: center; gap: 0.25rem; padding-top: 0.4rem; }
hgroup { display: block; flex: 1; min-width: 0; }
h1 { font-size: 1.2rem; line-height: 1.2; }
hgroup p { margin: 0; font-size: 0.78rem; line-height: 1.2; color: var(--muted-foreground); }
main :global([role="tablist"]) { margin: 0; }
main :global([role="tab"]) { flex: 1; justify-content: center; max-width: 9rem; }
.part { margin: 0; padding-top: clamp(0.5rem, 1.5vw, 1rem); }
.alert { display: flex; align-items: center; justify-content: space-between; margin-bottom: 0.5rem; }

@media (min-width: 56rem) {
  header { gap: 0.5rem; padding-block: 1rem 0.25rem; }
  h1 { font-size: 1.6rem; }
}
