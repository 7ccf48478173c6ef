.chart > header { margin: 0 }
.chart:focus { outline: none }

/* One cross's chart is short, so it can stay in view beside the long list of crosses. */
@media (width >= 72rem) { .chart.one-cross { position: sticky; top: 4.5rem } }
