.weekdays { display: grid; grid-template-columns: repeat(auto-fill, minmax(7.5rem, 1fr)); gap: .4rem .5rem }
.weekdays :global(small) { grid-column: 1 / -1 }
