/* On a phone, a sowing's badges and its button go under its name. */
.list > li { flex-wrap: wrap }
.list > li > div { flex: 1 1 14rem }
.list > li > :global(button) { margin-inline-start: auto }
