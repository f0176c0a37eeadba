/* In sight wherever the screen is scrolled to, and clear of the notices and links at its foot. */
.unsent { position: fixed; z-index: 100; inset: .5rem .5rem auto; display: grid; gap: .5rem; max-width: 30rem; max-height: 50dvh; margin-inline: auto; overflow-y: auto; border-radius: var(--radius); background: var(--background); box-shadow: 0 2px 12px rgb(0 0 0 / .25) }
.alert { display: flex; align-items: center; margin: 0 }
.alert > span { flex: 1; min-width: 0; overflow-wrap: anywhere }
