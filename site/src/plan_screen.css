.total-uncovered dd { color: var(--destructive) }
.total-at_risk dd { color: var(--warning) }
.total-safe dd { color: var(--success) }

.first-steps ol { display: grid; gap: .5rem; margin: 0 }

.cross-list { --gap: .5rem }
.cross-list ul { margin: 0 -.5rem; padding: 0; list-style: none }
.cross-list li { display: flex; align-items: center; margin: 0; border-radius: var(--radius) }
.cross-list li:hover { background: var(--muted) }
.cross-list li.chosen { background: var(--selected) }
.cross-list li button { display: grid; grid-template-columns: 1fr auto; gap: .1rem .5rem; flex: 1; align-items: start; min-width: 0; height: auto; padding: .5rem; background: none; text-align: start; white-space: normal }
.cross-list li a { flex: none }
.cross-list strong { overflow-wrap: anywhere }
.cross-list small { grid-column: 1 / -1; color: var(--muted-foreground) }
