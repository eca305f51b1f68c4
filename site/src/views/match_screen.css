main { padding-bottom: 3rem; }
main :global([role="tablist"]) { margin: 0; }
main :global([role="tab"]) { flex: 1; justify-content: center; max-width: 9rem; }
.part { margin: 0; padding-top: clamp(0.5rem, 1.5vw, 1rem); }
.alert { display: flex; align-items: center; justify-content: space-between; margin-bottom: 0.5rem; }
