.welcome { display: grid; grid-template-columns: 1fr 24rem; place-content: center; align-items: center; gap: 1rem 2.5rem; max-width: 64rem; min-height: 100dvh; margin-inline: auto; padding: 1rem }
.poster { display: grid; gap: 1rem }
h1 { font-size: clamp(2.5rem, 7vw, 4.5rem); line-height: .95 }
em { display: block; color: var(--yellow); font-style: normal }
.dancers { --figure-width: 18%; display: flex; justify-content: space-between; margin-top: clamp(0rem, 3vw, 2.5rem) }
.dancers > :global(:nth-child(3)) { --shirt: var(--yellow) }

@media (max-width: 52rem) {
  .welcome { grid-template-columns: minmax(0, 24rem) }
}
