li { flex-wrap: wrap; align-items: center; row-gap: .25rem }
.newcomer { flex: 1 1 12rem; min-width: 0; overflow-wrap: anywhere }
.newcomer small { white-space: normal }

/* The widths are fixed, and hidden buttons keep their room, so that no tap moves a button. */
.decision { display: grid; grid-template-columns: 7.75rem 6rem; align-items: center; gap: .5rem; flex: none; margin-inline-start: auto }
.decision > * { grid-row: 1 }
.decision > .ghost { grid-column: 1 }
.decision > .primary { grid-column: 2 }
.decision > .badge { grid-column: 1 / -1; justify-self: end }
.decided > button { visibility: hidden }
