.history { max-width: 56rem }
.history p { flex: 1 1 12rem }
