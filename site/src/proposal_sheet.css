.limit { display: grid; grid-template-columns: 1fr auto; gap: .75rem; align-items: start }
.limit > button { margin-top: 1.6rem }

/* Accept stays in reach, however long the proposal is. */
footer { position: sticky; bottom: -1.5rem; margin-bottom: -1.5rem; padding: .75rem 0; border-top: 1px solid var(--border); background: var(--popover) }
footer.refused { display: grid; gap: .5rem }
footer p { margin: 0 }
