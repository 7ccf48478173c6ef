@import "stet/look";

/* The green of a young paddy, with the gold of anthers for whatever is in flower. */
@palette { color: #3d7a2e; gray: warm }

:root {
  --font-heading: "Iowan Old Style", Charter, Georgia, serif;
  --leaf: light-dark(#5d9a4a, #7db868);
  --flower: light-dark(#eeb428, #dfa92b);
}

/* Two fields side by side. */
.pair { display: grid; grid-template-columns: 1fr 1fr; gap: 1rem; align-items: start }
.field { display: grid; gap: .25rem; min-width: 0 }

.sign-in { width: 100%; max-width: 24rem; margin-inline: auto }
.signed-out { visibility: hidden }
.sign-in-again { width: 26rem; border: 0; background: none; box-shadow: none }
.sign-in-again[open] { display: grid; gap: 1rem }
.sign-in-again > .row { order: -1 }
.sign-in-again::backdrop { background: var(--background) }

/* A season's screens are wider than the look's usual page, and the bar lines up with them. */
main.season { max-width: 88rem }
main.season > :is(.board, .stats) { margin-top: 1.25rem }
.stats dd { font-family: var(--font-sans) }
@media (width >= 48rem) {
  .shell > header { padding-inline: max(2.5rem, (100% - 83rem) / 2) }
}

.row.tight { --gap: .25rem; flex-wrap: nowrap }

/* A few labeled values, side by side. */
.facts { display: flex; flex-wrap: wrap; gap: .75rem 2rem }
.facts dt { color: var(--muted-foreground); font-size: .8rem }
.facts dd { margin: 0; font-size: 1.05rem; font-weight: 600 }

/* A dialog that's opened from a list's row would have its hints cut to a line, as the row's are. */
.list dialog small { white-space: normal }

dialog.sowing-sheet { width: min(30rem, 100vw); max-width: none }
.sowing-sheet section { padding-top: 1rem; border-top: 1px solid var(--border); --gap: .75rem }
dialog.proposal-sheet { width: min(38rem, 100vw); max-width: none }
.slip-cell { flex-wrap: nowrap }

/* A wide column, and a narrow one that goes below it on a small screen. */
.board { display: grid; grid-template-columns: minmax(0, 1fr) 22rem; gap: 1rem; align-items: start }
.board > .stack { grid-template-columns: minmax(0, 1fr) }
@media (width < 72rem) { .board { grid-template-columns: minmax(0, 1fr) } }
