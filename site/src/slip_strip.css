.strip { display: inline-flex; flex: none; gap: 2px; align-items: center }
.cell { width: .7rem; height: .9rem; border: 1px solid var(--input); border-radius: 2px }
.cell.on-time { height: 1.3rem }
.cell.survives { border-color: var(--leaf); background: var(--leaf) }

.bars { display: grid; grid-template-columns: repeat(15, 1fr); margin: 0; padding: 0; list-style: none; font-size: .8rem; text-align: center }
.bars li { display: flex; flex-direction: column; justify-content: end; margin: 0; padding: .4rem 0 .2rem }
.bars li.in-margin { background: color-mix(in oklab, var(--flower) 14%, transparent) }
.count { font-weight: 600 }
.lost .count { color: var(--muted-foreground) }
.lost.in-margin .count { color: var(--destructive) }
.fill { margin-inline: 18%; border-radius: 3px 3px 0 0; background: var(--leaf) }
.offset { padding-top: .2rem; border-top: 1px solid var(--input); color: var(--muted-foreground) }
.ends { display: flex; gap: 2rem; justify-content: space-between; max-width: none; margin-top: -.6rem; color: var(--muted-foreground); font-size: .8rem }
.ends > :last-child { text-align: end }
