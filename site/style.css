@import "stet/look";

/* Pasture green, with the yellow of an ear tag for the animals' numbers. */
@palette { color: #2f6b3a; gray: warm }

:root {
  --font-heading: "Iowan Old Style", "Palatino Linotype", Palatino, Georgia, serif;
  --font-size: 16px;
  --radius: 10px;
  --spacing: 4.25px;
  --tag: #f7c931;
  --tag-ink: #2a2205;
}

/* A long word that someone has typed breaks, where it would push the rest off the screen. */
hgroup, .facts, .judge-warning, .marker, .not-saved, .pen-title, .prose, .rosettes, .sealer, .setup, .stragglers, .swap-hint, .tile, td.wrap { overflow-wrap: anywhere }

.brand { font-family: var(--font-heading) }
.contest-panel { --gap: 1.25rem }
.setup { --column-width: 20rem; align-items: start }
.labeled { display: grid; gap: .4rem }
.labeled input { width: 100% }
.short-form { max-width: 28rem }

/* Where a table's rows become cards, an address gets a line of its own. */
td:has(.email) { flex-basis: 100% }

/* A line of small facts, each with its icon. */
.facts { display: flex; flex-wrap: wrap; gap: .25rem 1rem; color: var(--muted-foreground) }
.facts > span { display: inline-flex; align-items: center; gap: .35rem }
.facts svg { flex: none; width: 1em; height: 1em }

/* A grid of cards. A tile's heading holds a link, which covers the whole tile. */
.tiles {
  display: grid;
  grid-template-columns: repeat(auto-fill, minmax(min(19rem, 100%), 1fr));
  gap: 1rem;
  padding: 0;
  list-style: none;
}
.tiles:empty { display: none }
.tile { position: relative; display: flex; flex-direction: column; gap: .6rem; margin: 0 }
.tile:hover { border-color: var(--ring) }
.tile h2 a { color: inherit; text-decoration: none }
.tile h2 a::after { content: ""; position: absolute; inset: 0 }
.tile button { position: relative }
.tile.is-open { border-color: var(--ring); box-shadow: inset 0 0 0 1px var(--ring) }
.tile > .row:last-child { margin-top: auto; padding-top: .5rem }

/* Pens. */
.pen-title { display: flex; align-items: center; gap: .75rem; min-width: 0 }
.pen-title h2 { margin: 0; line-height: 1.2 }
.species { display: grid; flex: none; place-items: center; width: 3rem; height: 3rem; border-radius: 50%; background: var(--selected); font-size: 1.7rem }
.prose { max-width: 44rem; white-space: pre-line }

.desk { max-width: 36rem }
progress { width: 100% }
.stragglers { --gap: .4rem; padding: 0 }
.stragglers li { margin: 0; font-size: 1rem; white-space: normal; flex: 0 1 auto; height: auto }
.with-icon { display: flex; align-items: center; gap: .5rem }
.seal-form { --column-width: 17rem; --gap: 2rem }
.seal-form .stack { --gap: .75rem }
.seal-form textarea { min-height: 5.5rem }
.cut-fields { display: grid; grid-template-columns: repeat(3, minmax(0, 1fr)); gap: .75rem }
.swap-hint:not(:empty) { margin-top: .35rem }

/* The judge's marks. A message about one goes under its field and its button. */
.mark-form { display: grid; grid-template-columns: 3.25rem 5rem; gap: .35rem; white-space: normal }
.mark-form :is(input, button) { width: 100%; height: 2.75rem; min-width: 0; padding-inline: .25rem; text-align: center }
.mark-form > :not(input, button) { grid-column: 1 / -1; order: 1 }

/* An animal's number, on an ear tag. */
.tag {
  display: inline-grid;
  place-items: center;
  width: 1.7em;
  height: 1.95em;
  padding-top: .45em;
  background: var(--tag);
  color: var(--tag-ink);
  font-weight: 800;
  line-height: 1;
  clip-path: polygon(32% 0, 68% 0, 68% 15%, 100% 34%, 100% 94%, 94% 100%, 6% 100%, 0 94%, 0 34%, 32% 15%);
  print-color-adjust: exact;
}

.tags { display: inline-flex; gap: .2em; vertical-align: middle }
.tags.large { font-size: 2.1rem }

/* The names of the positions stay still, beside the rows that move. */
.ranker { display: grid; grid-template-columns: auto minmax(0, 1fr); gap: .75rem }
.ranker > ol { display: grid; gap: .5rem; align-items: center; margin: 0; padding: 0; list-style: none; color: var(--muted-foreground); font-weight: 600 }
.ranker > ol > li { margin: 0 }
.ranked { display: flex; flex: 1; align-items: center; gap: .5rem }
.ranked .tag { font-size: 1.5rem }
.ranked .end { margin-inline-start: auto }
.ranked button { width: 2.75rem; height: 2.75rem }

/* The drawing of the official order. */
.cuts { display: block; width: 100%; max-width: 32rem; height: auto; margin-inline: auto }
.cuts text { text-anchor: middle; dominant-baseline: central; font-weight: 700 }
.cuts .rail { stroke: var(--input); stroke-width: 2 }
.cuts .cut circle { fill: var(--card); stroke: var(--input) }
.cuts .cut text { fill: var(--foreground); font-size: 14px }
.cuts .animal path { fill: var(--tag) }
.cuts .animal circle { fill: var(--card) }
.cuts .animal text { fill: var(--tag-ink); font-size: 24px; font-weight: 800 }
.cuts .reversal path { fill: none; stroke: var(--destructive); stroke-width: 2 }
.cuts .reversal rect { fill: var(--destructive-soft); stroke: var(--destructive) }
.cuts .reversal text { fill: var(--destructive); font-size: 13px }
.cuts .end-label { fill: var(--muted-foreground); font-size: 12px; font-weight: 500 }

/* A score, and where its points went. */
.results { --column-width: 20rem; align-items: start }
.score-line { display: flex; flex-wrap: wrap; align-items: end; justify-content: space-between; gap: 1rem }
.score-line .tags { margin-top: .35rem }
.score { color: var(--muted-foreground); white-space: nowrap }
.score strong { color: var(--foreground); font: 700 3.25rem/1 var(--font-heading) }
.score.small strong { font-size: 1.75rem }
.deductions small { white-space: normal }
.sum { font-weight: 600; text-align: end }
.reasons { font-family: var(--font-heading); font-size: 1.1rem; font-style: italic }
.agreement { display: grid; grid-template-columns: auto 1fr auto; align-items: center; gap: .6rem .8rem; padding: 0 }
.agreement li { display: contents }
.bar { height: .65rem; border-radius: 1rem; background: var(--accent); overflow: hidden }
.bar > span { display: block; height: 100%; background: var(--chart-1) }
.results:has(.with-reasons) { --column-width: 26rem }
.results .with-reasons :is(th, td) { min-width: 0; padding-inline: .35rem }
.who.with-card { min-width: 0; justify-items: start; gap: .2rem }
.mine { margin-inline-start: .25rem }
.scores tr:has(.mine) { --row-background: var(--selected) }

/* Standings. */
.who { display: grid; min-width: 8rem; line-height: 1.3 }
.rosettes { display: grid; grid-template-columns: repeat(auto-fit, minmax(min(15rem, 100%), 1fr)); gap: .75rem; padding: 0 }
.not-heard { display: block }
.rosettes:empty { display: none }
.rosettes li { display: flex; align-items: center; gap: 1rem; margin: 0; padding: .75rem 1rem }
.rosette { position: relative; flex: none; width: 3.75rem; height: 4.9rem; print-color-adjust: exact }
.rosette.place-1 { --ribbon: #c62f35 }
.rosette.place-2 { --ribbon: #2a5fb4 }
.rosette.place-3 { --ribbon: #d9a514 }
.rosette::before {
  content: "";
  position: absolute;
  inset: 50% 10% 0;
  background: color-mix(in srgb, var(--ribbon), black 18%);
  clip-path: polygon(22% 0, 78% 0, 100% 92%, 78% 80%, 62% 100%, 50% 45%, 38% 100%, 22% 80%, 0 92%);
}
.rosette > span {
  position: relative;
  display: grid;
  place-items: center;
  aspect-ratio: 1;
  border-radius: 50%;
  background:
    radial-gradient(circle, #fffaf0 42%, transparent 44%),
    repeating-conic-gradient(var(--ribbon) 0 10deg, color-mix(in srgb, var(--ribbon), white 22%) 10deg 20deg);
  color: #2a2205;
  font-size: .9rem;
  font-weight: 800;
}

/* The entry code. */
.entry-code { display: grid; padding: .4rem 1rem; border: 2px dashed var(--input); border-radius: var(--radius); text-align: center }
.entry-code small { color: var(--muted-foreground) }
.entry-code strong { font: 700 1.35rem/1.2 ui-monospace, monospace; letter-spacing: .06em }
.code-form { max-width: 28rem }
.code-form input { font-family: ui-monospace, monospace; text-transform: uppercase }

@media screen and (max-width: 40rem) {
  /* At the ringside, a pen's card should fit on the screen without scrolling. */
  main:has(.pen-bar) > :is(header, [role=tablist]) { display: none }
  .contest-panel:has(.pen-bar) { margin-top: 0; padding-top: 0 }
  .pen-bar .pen-title { flex: 1 1 10rem }

  /* Each pen's scores are on its own screen, and here they'd be cut off. */
  .standings:not(.with-reasons) tr > :nth-child(4), .standings tr > :nth-child(n + 5) { display: none }
  :is(.speakers, .with-reasons) .who { min-width: 0 }
  .with-reasons th, .with-reasons td > small { font-size: .8rem }
  :is(.scores, .clubs) :is(th, td) { min-width: 0; padding-inline: .35rem }
  .scores .tags { font-size: .85rem }
  .score-line .tags { font-size: 1.45rem }
  .score strong { font-size: 2.6rem }
  .rosettes { grid-template-columns: repeat(auto-fit, minmax(0, 1fr)); gap: .5rem }
  .rosettes li { flex-direction: column; gap: .25rem; padding-inline: .4rem; text-align: center }
  .entry-code { display: flex; align-items: center; gap: .75rem }
}

.descriptions li { flex-wrap: nowrap }
.descriptions .tag { flex: none }

/* Signing in. */
.welcome { display: grid; grid-template-columns: repeat(auto-fit, minmax(min(22rem, 100%), 1fr)); align-items: center; min-height: 100dvh }
.welcome > .sign-in { width: calc(100% - 2rem); margin-block: 1.5rem }
.pitch { align-self: stretch; align-content: center; justify-content: center; padding: clamp(1.5rem, 6vw, 5rem); background: #1f4a29; color: #f4f1e4 }
.pitch h1 { color: inherit; font-size: clamp(2rem, 4.5vw, 3.5rem); line-height: 1.05 }
.pitch p { max-width: 30rem; font-size: 1.15rem }
.pitch a { display: inline-flex; align-items: center; gap: .4rem; color: var(--tag); font-weight: 600 }
.sign-in { width: 100%; max-width: 24rem; margin-inline: auto }
.signed-out { visibility: hidden }
.sign-in-again { width: 26rem; border: 0; background: none; box-shadow: none }
.sign-in-again[open] { display: grid; gap: 1rem }
.sign-in-again > .row { order: -1 }
.sign-in-again::backdrop { background: var(--background) }
fieldset[name=code] { display: contents }
