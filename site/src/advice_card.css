.advice { --gap: .75rem; border-color: color-mix(in oklab, var(--flower) 60%, var(--border)); background: color-mix(in oklab, var(--flower) 7%, var(--card)) }
h2 { display: flex; gap: .4rem; align-items: center }
h2 :global(svg) { color: var(--warning) }
.headline { font-family: var(--font-heading); font-size: 1.4rem; font-weight: 600; line-height: 1.25; overflow-wrap: anywhere }
.advice p { margin: 0 }
.advice details { border: 0 }
.advice > button { border: 1px solid var(--input); background: var(--card) }
.runners-up { display: grid; gap: .35rem; margin: 0; padding: 0; list-style: none }
.runners-up li { display: flex; gap: .5rem; justify-content: space-between; align-items: baseline; margin: 0 }
