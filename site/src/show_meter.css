.meter { display: flex; flex-wrap: wrap; align-items: end; justify-content: space-between; gap: .4rem 1rem }
dl { display: flex; gap: clamp(1.25rem, 4vw, 3rem); margin: 0 }
dl > div { display: block }
dt { color: var(--muted-foreground); font-size: .85rem }
dd { margin: 0; font-family: var(--font-heading); font-size: clamp(1.75rem, 5vw, 2.5rem); font-weight: 700; line-height: 1.1 }
dd.now { color: var(--green) }
.bar { width: 100%; height: 24px; overflow: visible }
.track { fill: var(--border) }
.best { fill: var(--yellow) }
rect.now { fill: var(--green) }
.slot { stroke: var(--foreground); stroke-width: 3 }
