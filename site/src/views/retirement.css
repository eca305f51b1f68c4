.players { display: grid; grid-template-columns: minmax(0, 1fr); gap: 0.6rem; }

.players button {
  min-height: 3.5rem;
  border-color: var(--side-fill);
  background: var(--side-fill);
  color: white;
  white-space: normal;
  overflow-wrap: anywhere;
}
