aside { --gap: .5rem; padding: 1rem }
hgroup p { font-size: .875rem }
.ranking { margin: 0; padding: 0; list-style: none }
li { display: grid; grid-template-columns: 4.1rem 1fr auto; align-items: start; gap: .7rem; margin: 0; padding-block: .65rem; border-top: 1px solid var(--border) }
li > div { display: grid; min-width: 0; line-height: 1.3; overflow-wrap: anywhere }
.gain { padding-block: .15rem; border-radius: 6px; background: var(--foreground); color: var(--background); text-align: center }
li:first-child .gain { background: var(--red); color: white }
li.idle .gain { background: var(--muted); color: var(--muted-foreground) }
