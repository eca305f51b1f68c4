.saved { grid-column: 1 / -1; gap: 0.5rem; }
ul { max-height: 16rem; margin: 0; padding: 0; overflow-y: auto; }
li { display: flex; align-items: center; gap: 0.5rem; margin: 0; }
li + li { border-top: 1px solid var(--border); }
a { display: grid; flex: 1; padding-block: 0.55rem; color: inherit; text-decoration: none; overflow-wrap: anywhere; }
a:hover b { text-decoration: underline; }
small { color: var(--muted-foreground); }

/* On a phone, someone who's coming back to a match shouldn't have to scroll for it. */
@media (max-width: 56rem) {
  .saved { order: -1; }
}
