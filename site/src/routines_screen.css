.parts { display: grid; grid-template-columns: 6rem 1fr; margin: 0; gap: 0 }
.parts > * { margin: 0; padding-block: .45rem; border-top: 1px solid var(--border) }
dt { padding-inline-end: .5rem; font-size: .875rem; font-weight: 600; color: var(--foreground); overflow-wrap: anywhere }
dd { display: flex; flex-wrap: wrap; align-items: center; gap: .25rem }
dd .status { margin-inline-start: auto; font-size: .75rem }
