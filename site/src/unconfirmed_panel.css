aside { --gap: .5rem; padding: 1rem }
.unconfirmed { margin: 0; padding: 0; list-style: none }
li { display: grid; grid-template-columns: 1fr auto; align-items: start; gap: .7rem; margin: 0; padding-block: .65rem; border-top: 1px solid var(--border) }
li > div { display: grid; min-width: 0; line-height: 1.3; overflow-wrap: anywhere }
