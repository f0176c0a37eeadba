@import "stet/look";

/* Sneaker red, with the black and yellow of a street poster. */
@palette { color: #d8321e; gray: warm; buttons: ink }

:root {
  --radius: 8px;
  --font-size: 15px;
  --font-heading: "Roboto Condensed", "Avenir Next Condensed", "Arial Narrow", "Liberation Sans Narrow", sans-serif-condensed, sans-serif;
  --ink: #1b1613;
  --stub: light-dark(#1b1613, #3a332e);
  --red: #d8321e;
  --green: light-dark(#16733c, #4cc27d);
  --yellow: #ffc928;
}

h1, h2, .brand { font-family: var(--font-heading); font-weight: 700; text-transform: uppercase; letter-spacing: .01em }
h1 { font-size: clamp(1.75rem, 5vw, 2.5rem); line-height: 1.05 }
h2 { font-size: 1.3rem }
h1, h2, h3 { overflow-wrap: anywhere }
.brand { font-size: 1.2rem; --figure-width: 1.5rem }

/* These are spaced by their gaps, so they don't want the margins of flowing text. */
:where(article, aside, .poster, .card-top) :where(h1, h2, h3, p, div) { margin-block: 0 }

/* A black poster, with a checked band along its foot. */
.poster {
  padding: clamp(1.1rem, 3vw, 2rem);
  padding-bottom: calc(clamp(1.1rem, 3vw, 2rem) + 16px);
  border-radius: calc(var(--radius) * 1.5);
  background: repeating-conic-gradient(var(--yellow) 0 25%, transparent 0 50%) 0 100% / 16px 16px repeat-x var(--ink);
  box-shadow: 0 0 0 1px rgb(255 255 255 / .1);
  color: white;
}

/* Cards side by side, and a card's heading with what goes at the end of its line. */
.tiles { display: grid; grid-template-columns: repeat(auto-fill, minmax(min(100%, 21rem), 1fr)); gap: 1rem }
.tiles > * { align-content: start }
.card-top { display: flex; align-items: center; gap: .5rem }
.card-top > :first-child { flex: 1; min-width: 0 }

/* A routine's title beside its formation. */
.number-row { display: flex; flex-wrap: wrap; align-items: center; gap: .6rem 1rem }
.number-row > :first-child { display: flex; flex: 1 1 11rem; flex-wrap: wrap; align-items: baseline; justify-content: space-between; min-width: 0 }
.number-row h3 { flex: 1 1 10rem; font-size: 1.05rem }
.number-row p { flex-basis: 100% }
.number-row > .formation { flex: 100 1 19rem }

.leader-form { --gap: 1.5rem; width: 100%; max-width: 42rem; margin-inline: auto }
.pair { display: grid; grid-template-columns: 1fr 1fr; gap: 1rem }
.length { font-family: var(--font-heading); font-size: 1.25rem; font-weight: 700; white-space: nowrap }

/* The look keeps a badge on one line, but ours may hold a long name. */
.badge.named { height: auto; max-width: 100%; white-space: normal; overflow-wrap: anywhere }

/* Yellow picks out the reader's own name, wherever it comes. */
.mine { background: var(--yellow); border-color: transparent; color: var(--ink) }

.sign-in { width: 100%; max-width: 24rem; margin-inline: auto }
.signed-out { visibility: hidden }
.sign-in-again { width: 26rem; border: 0; background: none; box-shadow: none }
.sign-in-again[open] { display: grid; gap: 1rem }
.sign-in-again > .row { order: -1 }
.sign-in-again::backdrop { background: var(--background) }
fieldset[name=code] { display: contents }
