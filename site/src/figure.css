.figure { width: var(--figure-width, 2.5rem); height: auto; flex: none; stroke-linecap: round; stroke-linejoin: round }
.trousers { fill: none; stroke: currentColor; stroke-width: 5.5 }
.arms { fill: none; stroke: var(--skin, #8a5636); stroke-width: 3 }
.head { fill: var(--skin, #8a5636) }
.sneakers { stroke: var(--shirt, var(--red)); stroke-width: 4 }
.shirt, .hat { fill: var(--shirt, var(--red)); stroke: var(--shirt, var(--red)); stroke-width: 2 }
