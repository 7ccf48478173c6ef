.tester { display: grid; gap: .6rem; padding: .6rem .75rem; border: 1px solid var(--border); border-radius: var(--radius); background: var(--muted) }
.tester .row { align-items: center }
.tester label { display: flex; gap: .5rem; align-items: center; font-weight: inherit; white-space: nowrap }
.tester select { width: 10rem }
.tester input { flex: 1 1 8rem; width: auto; max-width: 16rem }
.slip { min-width: 6.5rem }
.outcomes { display: flex; flex-wrap: wrap; gap: .35rem; max-width: none; margin: 0 }
.outcomes .badge { white-space: normal }
