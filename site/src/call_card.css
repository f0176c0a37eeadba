.call { --gap: .75rem; padding: 1rem; color: var(--foreground); font-size: 1.05rem; overflow-wrap: anywhere }
.where { font-weight: 600 }
.news { display: grid; gap: .6rem; padding: .75rem; border-radius: var(--radius); background: color-mix(in srgb, var(--yellow) 30%, transparent); font-weight: 600 }
.news ul, .news li { margin: 0; padding: 0; list-style: none }
.news li + li { margin-top: .4rem }
.got-it { min-height: 2.9rem; font-weight: 600 }
h3 { color: var(--muted-foreground); font-size: .9rem }
.cues { margin: .25rem 0 0; padding: 0; list-style: none }
.cues li { display: flex; align-items: center; gap: .75rem; margin: 0; padding-block: .45rem; border-top: 1px solid var(--border) }
.cues li > div { display: flex; flex: 1; flex-wrap: wrap; align-items: center; gap: 0 .5rem; min-width: 0 }
.part { max-width: 50%; padding: .1rem .5rem; border-radius: 6px; background: var(--yellow) }
.resting { background: none; color: var(--muted-foreground); font-weight: 400 }

/* On a wide card, a long call runs on in columns. */
@media (width > 52rem) {
  .news { grid-template-columns: 1fr 10rem; align-items: center; column-gap: 2rem }
  .news ul, .cues { columns: 18rem; column-gap: 2rem }
  .news li, .cues li { break-inside: avoid }
}
