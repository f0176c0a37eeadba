.group { --gap: .6rem }
h2 { display: flex; align-items: center; gap: .5rem }
h2::before { content: ""; width: .7rem; height: .7rem; background: var(--muted-foreground) }
.ready h2::before { background: var(--green) }
.possible h2::before { background: var(--yellow) }
.card { padding: .85rem 1rem }
.out_of_reach .card { --shirt: var(--muted-foreground); background: none; border-style: dashed; box-shadow: none }
.needs { font-size: .85rem; line-height: 1.3 }
