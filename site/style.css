@import "stet/look";

/* Pasture green, with the yellow of an ear tag for the animals' numbers. */
@palette { color: #2f6b3a; gray: warm }

:root {
  --font-heading: "Iowan Old Style", "Palatino Linotype", Palatino, Georgia, serif;
  --font-size: 16px;
  --radius: 10px;
  --spacing: 4.25px;
}

.brand { font-family: var(--font-heading) }
.brand svg { color: var(--primary-text) }
.contest-panel { --gap: 1.25rem }
.setup { --column-width: 20rem; align-items: start }
.short-form { max-width: 28rem }

/* A line of small facts, each with its icon. */
.facts { display: flex; flex-wrap: wrap; gap: .25rem 1rem; color: var(--muted-foreground) }
.facts > span { display: inline-flex; align-items: center; gap: .35rem }
.facts svg { flex: none; width: 1em; height: 1em }

/* A grid of cards. A tile's heading holds a link, which covers the whole tile. */
.tiles {
  display: grid;
  grid-template-columns: repeat(auto-fill, minmax(min(19rem, 100%), 1fr));
  gap: 1rem;
  padding: 0;
  list-style: none;
}
.tiles:empty { display: none }
.tile { position: relative; display: flex; flex-direction: column; gap: .6rem; margin: 0; overflow-wrap: anywhere }
.tile:hover { border-color: var(--ring) }
.tile h2 a { color: inherit; text-decoration: none }
.tile h2 a::after { content: ""; position: absolute; inset: 0 }
.tile button { position: relative }
.tile.is-open { border-color: var(--ring); box-shadow: inset 0 0 0 1px var(--ring) }
.tile > footer { margin-top: auto; padding-top: .5rem }

/* Pens. */
.pen-title { display: flex; align-items: center; gap: .75rem; min-width: 0; overflow-wrap: anywhere }
.pen-title h2 { margin: 0; line-height: 1.2 }
.species { display: grid; flex: none; place-items: center; width: 3rem; height: 3rem; border-radius: 50%; background: var(--selected); font-size: 1.7rem }
.prose { max-width: 44rem; white-space: pre-line; overflow-wrap: anywhere }

/* The entry code. */
.entry-code { display: grid; padding: .4rem 1rem; border: 2px dashed var(--input); border-radius: var(--radius); text-align: center }
.entry-code small { color: var(--muted-foreground) }
.entry-code strong { font: 700 1.35rem/1.2 ui-monospace, monospace; letter-spacing: .06em }
.code-form { max-width: 28rem }
.code-form input { font-family: ui-monospace, monospace; text-transform: uppercase }

/* Signing in. */
.sign-in { width: 100%; max-width: 24rem; margin-inline: auto }
.signed-out { visibility: hidden }
.sign-in-again { width: 26rem; border: 0; background: none; box-shadow: none }
.sign-in-again[open] { display: grid; gap: 1rem }
.sign-in-again > .row { order: -1 }
.sign-in-again::backdrop { background: var(--background) }
fieldset[name=code] { display: contents }
