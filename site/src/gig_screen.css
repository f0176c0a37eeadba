.poster { display: grid; grid-template-columns: 1fr 20rem; align-items: center; gap: 1.25rem 2.5rem }
.about { display: grid; align-self: start; gap: .4rem; min-width: 0; overflow-wrap: anywhere }
.when, .stamp { color: var(--yellow); font-family: var(--font-heading); font-size: 1.15rem; font-weight: 700; text-transform: uppercase; letter-spacing: .04em }
h1 { font-size: clamp(2rem, 6vw, 3.25rem) }
.venue { display: flex; align-items: center; gap: .4rem }
.briefing { max-width: 38rem; white-space: pre-line }
.tools { margin-top: .4rem }
.stamp { margin-inline: auto; padding: .4rem 1rem; border: 3px solid; border-radius: var(--radius); font-size: 1.6rem; rotate: -4deg }

/* The answer and its note are beside the title, and the call has the poster's width below them. */
@media (width > 52rem) {
  .poster:has(> :global(.note)) { grid-template-rows: auto 1fr }
  .poster:has(> :global(.note)) > .about { grid-row: 1 / 3 }
  .poster > :global(.note) { grid-area: 2 / 2; align-self: start }
  .poster > :global(.call) { grid-column: 1 / -1 }
}

/* The ranking is beside the tabs, or above them on a phone. */
.workspace { display: grid; grid-template-columns: minmax(0, 1fr) 22rem; align-items: start; gap: 1.5rem 2rem }
.panes { order: -1 }
.pane { --gap: 1.5rem }

@media (max-width: 52rem) {
  .poster, .workspace { grid-template-columns: minmax(0, 1fr) }
  .panes { order: 0 }
}
