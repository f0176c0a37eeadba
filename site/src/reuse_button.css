.offer { display: grid; justify-content: start; gap: 0; width: 100%; padding: .65rem .5rem; border-top: 1px solid var(--border); border-radius: 0; text-align: start; line-height: 1.3; white-space: normal; overflow-wrap: anywhere }
.offer:hover { background: color-mix(in srgb, var(--foreground) 6%, transparent) }
#copy-report { scroll-margin-top: 5rem; outline: none; overflow-wrap: anywhere }
