.names { display: grid; grid-template-columns: repeat(2, minmax(0, 1fr)); gap: 0.6rem; width: 100%; }
.names input { width: 100%; }
.pick { min-height: 2.75rem; }
.pick[aria-pressed="true"] { background: var(--side-fill); border-color: var(--side-fill); color: white; }
.description { margin-top: -0.5rem; font-size: 0.875rem; }
details { margin-block: -0.75rem; border: 0; }
