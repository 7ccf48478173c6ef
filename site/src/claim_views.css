.claimants { display: inline-flex; flex: none; gap: 2px; align-items: center; color: var(--muted-foreground); font-size: .75rem }
.claimants :global(svg) { width: .85rem; height: .85rem; margin-inline-end: 2px }
.claimants :global(.avatar) { width: 1.3rem; height: 1.3rem; font-size: .58rem }
.claim-list { display: grid; gap: .5rem; margin: 0; padding: 0; list-style: none }
.claim-list:empty { display: none }
