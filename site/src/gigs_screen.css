.gig { display: grid; grid-template-columns: 6rem 1fr 21rem; gap: 0; padding: 0; overflow: hidden }
.stub {
  display: grid; place-content: center; text-align: center;
  background: var(--stub); color: white;
  font-family: var(--font-heading); font-weight: 700; text-transform: uppercase; letter-spacing: .08em;
}
.stub b { font-size: 2.75rem; line-height: 1; letter-spacing: 0 }
.unanswered .stub { background: var(--yellow); color: var(--ink) }
.off .stub { background: var(--muted); color: var(--muted-foreground) }
.off h2 { text-decoration: line-through }

.about { position: relative; display: grid; align-content: center; gap: .15rem; min-width: 0; padding: 1rem 1.25rem; overflow-wrap: anywhere }
.about:hover { background: var(--muted) }
.countdown { color: var(--primary-text); font-weight: 700 }
h2 { font-size: 1.5rem; line-height: 1.1 }
h2 a { color: inherit; text-decoration: none }
h2 a::after { content: ""; position: absolute; inset: 0 }
.tally { gap: .25rem 1rem; margin-top: .4rem; font-size: .875rem }
.verdict { white-space: nowrap }
.reply { display: grid; align-content: center; padding: 1rem 1.25rem; border-inline-start: 2px dashed var(--border) }

@media (max-width: 52rem) {
  .gig { grid-template-columns: 4.5rem 1fr }
  .about { padding: .85rem 1rem }
  .reply { grid-column: 1 / -1; padding: .85rem 1rem; border-inline-start: 0; border-top: 2px dashed var(--border) }
}
