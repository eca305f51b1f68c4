header { display: flex; align-items: center; gap: 0.25rem; padding-top: 0.4rem; }
.icon { min-width: 2.5rem; min-height: 2.5rem; }
hgroup { display: block; flex: 1; min-width: 0; }
h1 { font-size: 1.2rem; line-height: 1.2; }
hgroup p { margin: 0; font-size: 0.78rem; line-height: 1.2; color: var(--muted-foreground); }

@media (min-width: 56rem) {
  header { gap: 0.5rem; padding-block: 1rem 0.25rem; }
  h1 { font-size: 1.6rem; }
}
