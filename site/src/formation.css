.formation { --figure-width: 2.1rem; display: grid; grid-template-columns: repeat(auto-fill, minmax(4.4rem, 1fr)); gap: .6rem .2rem; margin: 0; padding: 0; list-style: none }
li { position: relative; display: grid; justify-items: center; align-content: start; gap: .1rem; margin: 0; text-align: center; line-height: 1.15; overflow-wrap: anywhere }
b { padding: .1rem .25rem; border-radius: 4px; font-size: .8rem }
small { font-size: .72rem }
.gap { --shirt: currentColor; --skin: currentColor }
.gap :global(.figure) { opacity: .14 }
.gap b { color: var(--primary-text); outline: 1px dashed; outline-offset: -1px }
