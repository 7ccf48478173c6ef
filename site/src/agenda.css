.agenda { max-height: 13rem; padding: 0; overflow-y: auto; border-radius: var(--radius); background: var(--selected); list-style: none }
.agenda:not(:has(li)) { display: none }
li { display: flex; gap: .6rem; align-items: center; margin: 0; padding: .5rem .75rem }
li + li { border-top: 1px solid var(--background) }
li > span { flex: 1 }
li > :global(svg) { flex: none; color: var(--primary-text) }
li > :is(button, a) { border: 1px solid var(--border); background: var(--card) }
