.overdue { display: block; grid-column: 1 / -1; max-width: 22rem; margin-top: .15rem; color: var(--warning); font-size: .8rem; font-weight: 500; white-space: normal }
