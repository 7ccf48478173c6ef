.preview { overflow-wrap: anywhere }
section { --gap: .5rem }
h2, h3, p { margin: 0 }

.moving { display: grid; gap: .5rem; margin: 0; padding: 0; list-style: none }
.moving li { display: grid; margin: 0 }
.moving li > span { display: inline-flex; flex-wrap: wrap; gap: 0 .25rem; align-items: center; color: var(--muted-foreground) }
.moving b { color: var(--foreground); font-weight: 500 }
.moving :global(svg) { width: .85rem }
