.set-list { padding: 0; overflow: hidden }
.broken { border-color: var(--red) }
.card-top, li { margin: 0; padding: .85rem 1rem }
.total { color: var(--muted-foreground) }
ol { margin: 0; padding: 0; list-style: none }
li { border-top: 1px solid var(--border) }
.gapped { background: color-mix(in srgb, var(--red) 7%, transparent) }
.cause { font-size: .85rem; font-weight: 600; line-height: 1.3 }

/* So that a long warning can't push the next one, or the answer buttons, out of sight. */
@media (max-width: 52rem) {
  .reasons { display: -webkit-box; -webkit-box-orient: vertical; -webkit-line-clamp: 2; overflow: hidden }
}
