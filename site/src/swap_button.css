/* The button covers the dancer's whole spot, so that it's easy to tap. */
.swap { position: absolute; inset: 0; display: flex; align-items: start; justify-content: end; width: 100%; height: 100%; border-radius: var(--radius); color: var(--muted-foreground) }
.swap:hover { background: color-mix(in srgb, var(--foreground) 6%, transparent) }
.candidates { --gap: .5rem; text-align: start; line-height: 1.4 }
