.note { display: flex; flex-flow: row wrap; align-items: start; gap: .5rem }
.note > div { flex: 1 1 8rem }
