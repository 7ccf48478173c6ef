.scroller { overflow-x: auto }
.timeline { --name: 7.5rem; --label: 13rem; position: relative; min-width: 44rem; padding-top: 1.6rem; font-size: .82rem }

/* The overlay lies behind the tracks, and holds whatever runs through every lane. */
.overlay { position: absolute; inset: 0 0 0 calc(var(--name) + var(--label)); background: linear-gradient(to right, var(--border) 1px, transparent 1px) 0 0 / calc(100% / var(--weeks)) 100% }
.caption { left: calc(var(--name) + .1rem) }
.caption, .monday { position: absolute; top: 0; padding-left: .3rem; color: var(--muted-foreground); font-size: .75rem; white-space: nowrap }
.marked { position: absolute; top: 1.6rem; bottom: 0; border-inline: 1px solid var(--leaf); background: color-mix(in oklab, var(--leaf) 24%, transparent) }
.today { position: absolute; top: 1.1rem; bottom: 0; z-index: 1; border-left: 2px solid var(--primary-text); pointer-events: none }
.today span { position: absolute; padding: 0 .25rem; border-radius: 0 3px 3px 0; background: var(--primary-text); color: var(--background); font-size: .65rem }

.variety { position: relative; display: grid; grid-template-columns: var(--name) 1fr; border-top: 1px solid var(--border); padding-block: .2rem }
.name { display: flex; flex-direction: column; min-width: 0; padding: .25rem .5rem 0 0; line-height: 1.2; overflow-wrap: anywhere }
.name small { color: var(--muted-foreground); font-size: .72rem }
.lanes { display: grid; align-content: center }
.unsown { margin: 0; padding-inline-start: .4rem; color: var(--destructive) }

.lane { display: grid; grid-template-columns: var(--label) 1fr; gap: 0; width: 100%; height: auto; min-height: 0; padding: 0; border-radius: 4px; font-size: inherit; text-align: start }
.lane:hover { background: color-mix(in oklab, var(--foreground) 6%, transparent) }
.label { display: flex; flex-wrap: wrap; gap: 0 .25rem; align-items: center; padding: .15rem 0 .15rem .4rem; line-height: 1.2; white-space: nowrap }
.place { min-width: 3.4rem }
.date { min-width: 3rem; color: var(--muted-foreground) }
.flowers { flex-basis: 100%; color: var(--muted-foreground); font-size: .72rem }
.track { position: relative; height: 100%; overflow-x: clip }
.track > * { position: absolute; top: 50%; box-sizing: border-box; translate: 0 -50%; transition: left .15s }

.stem { border-top: 1.5px solid var(--leaf) }
.stem::before { content: ""; position: absolute; top: -5px; left: -2px; width: 8px; height: 8px; border-radius: 50%; background: var(--leaf) }
.whiskers, .swatch.margin { height: .5rem; border-inline: 1.5px solid var(--flower); background: linear-gradient(var(--flower) 0 0) center / 100% 1.5px no-repeat }
.bar { height: 1.05rem }
.bar, .swatch.sown, .swatch.planned { border: 1.5px solid var(--flower); border-radius: 5px; background: color-mix(in oklab, var(--flower) 22%, var(--card)) }
.sown .bar, .swatch.sown { background: var(--flower) }

.legend { display: flex; max-width: none; flex-wrap: wrap; gap: .25rem 1.25rem; color: var(--muted-foreground); font-size: .8rem }
.legend > span { display: inline-flex; gap: .4rem; align-items: center }
.swatch { width: 1.4rem; height: .8rem }
.swatch.shared { border-inline: 1px solid var(--leaf); background: color-mix(in oklab, var(--leaf) 24%, transparent) }

/* On a phone, each lane's words go above it, so that the days get the whole width. */
@media (width < 40rem) {
  .timeline { --name: 0rem; --label: 0rem; min-width: 0 }
  .variety, .lane { grid-template-columns: 1fr }
  .name { flex-direction: row; gap: .5rem; align-items: baseline }
  .lane { grid-template-rows: minmax(1.3rem, auto) 1.5rem }
  .flowers { position: relative; z-index: 1; flex-basis: auto; margin-inline-start: auto; background: var(--card) }
  .label, .unsown { padding: 0 }
  .monday:nth-child(even) { display: none }
}
