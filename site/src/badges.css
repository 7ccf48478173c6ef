.overdue { display: block; flex-basis: 100%; grid-column: 1 / -1; margin-top: .15rem; color: var(--warning); font-size: .8rem; font-weight: 500; white-space: normal }
.fallback { flex-basis: 100% }
.verdicts { display: inline-flex; gap: .25rem; align-items: center; margin-inline-start: auto }
.verdicts :global(svg) { width: .85rem; color: var(--muted-foreground) }
