section { padding-top: 1rem; border-top: 1px solid var(--border); --gap: .75rem }
h3 { outline: none }
section p { margin: 0 }

.day { display: grid; gap: 0; max-width: none; margin: 0; padding: 0; border: 0 }
.day legend { margin-bottom: .25rem; padding: 0; font-weight: 600 }
.day label { display: grid; grid-template-columns: auto 3.75rem 1fr auto; gap: 0 .6rem; align-items: center; max-width: none; min-height: 2.5rem; padding: .35rem .5rem; border-radius: var(--radius) }
.day label:hover { background: var(--muted) }
.day .place { color: var(--muted-foreground); font-variant-numeric: tabular-nums }
.day strong { grid-column: 3; overflow-wrap: anywhere }
.day small { grid-column: 4; margin: 0; color: var(--muted-foreground) }
@media (width < 32rem) { .day small { grid-column: 3 } }
.unticked strong { color: var(--muted-foreground); text-decoration: line-through }

.unsafe { display: grid; gap: .6rem; margin: 0; padding: 0; list-style: none }
.unsafe li { display: flex; flex-wrap: wrap; gap: .1rem .5rem; justify-content: space-between; align-items: center; margin: 0 }
.unsafe small { color: var(--muted-foreground) }
.unsafe .prospect { flex-basis: 100% }
