.rows { display: grid; grid-template-columns: repeat(auto-fill, minmax(min(13rem, 100%), 1fr)); gap: .75rem; padding: 0; list-style: none }
.rows > li { display: grid; margin: 0 }
.tile { display: flex; flex-direction: column; align-items: stretch; justify-content: start; gap: .3rem; min-height: 8rem; height: auto; padding: .75rem .9rem; border: 1px solid var(--border); border-radius: var(--radius); background: var(--card); text-align: start; white-space: normal }
button.tile:hover { border-color: var(--leaf) }
.tile.sown { background: color-mix(in oklab, var(--leaf) 9%, var(--card)) }
.tile.free { border-style: dashed; border-color: var(--input); background: none; color: var(--muted-foreground) }
.tile strong { font-size: 1.1rem; overflow-wrap: anywhere }
.top { display: flex; justify-content: space-between; align-items: center }
.row-number { color: var(--muted-foreground); font-size: .8rem; font-weight: 600 }
.fact, .invitation { display: flex; gap: .4rem; align-items: center; font-size: .85rem }
.fact :global(svg) { flex: none; color: var(--muted-foreground) }
.invitation { margin: auto; padding-bottom: 1rem }
