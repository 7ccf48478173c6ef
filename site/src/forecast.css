.forecast { display: grid; gap: .5rem; padding: .75rem; border: 1px solid var(--border); border-radius: var(--radius); background: var(--muted) }
.forecast p { margin: 0 }
.changes { display: grid; gap: .4rem; margin: 0; padding: 0; list-style: none }
.changes li { display: flex; flex-wrap: wrap; gap: .1rem .5rem; justify-content: space-between; align-items: center; margin: 0 }
.changes small { display: inline; color: var(--muted-foreground) }
