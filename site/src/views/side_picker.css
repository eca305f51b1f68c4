.pick { min-height: 2.75rem; }
.pick[aria-pressed="true"] { background: var(--side-fill); border-color: var(--side-fill); color: white; }
