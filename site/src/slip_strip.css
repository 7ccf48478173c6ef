.strip { display: inline-flex; flex: none; gap: 2px; align-items: center }
.cell { width: .7rem; height: .9rem; border: 1px solid var(--input); border-radius: 2px }
.cell.on-time { height: 1.3rem }
.cell.survives { border-color: var(--leaf); background: var(--leaf) }
