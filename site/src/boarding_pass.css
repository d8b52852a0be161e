aside { display: flex; flex-wrap: wrap; gap: 1rem; align-content: start; align-items: start }
.ticket, .lessons, .pupils { flex: 1 1 18rem; min-width: 0 }
h2, p, dl, dd, ol, li { margin: 0; padding: 0 }
h2 { font-size: 0.95rem; font-weight: 700 }

/* The switch is level with the chart's tabs, and in their inks. */
.segmented { display: flex; width: 100%; height: 2.4rem; margin-bottom: -0.4rem; padding: 0; border-radius: 0.5rem; background: #e6e9ee }
.segmented button { flex: 1 1 0; height: 100%; border-radius: 0.5rem; color: var(--ink); font-size: 0.95rem; font-weight: 700 }
.segmented button:hover { background: var(--yellow) }
.segmented button[aria-pressed="true"] { background: var(--ink); box-shadow: none; color: white }

/* Where the pass has two columns, a switch across both would read as their headings. */
@media (40rem <= width < 64rem) {
  .segmented { width: calc(50% - 0.5rem); margin-right: 50% }
}

.ticket { position: relative; border: 2px solid var(--ink); border-radius: 0.6rem; background: white; overflow: hidden }
.ticket h2 { display: flex; flex-wrap: wrap; column-gap: 0.5rem; align-items: baseline; justify-content: space-between; padding: 0.55rem 0.8rem; background: var(--family, var(--sky)) }
#why-lit { font-size: 0.8rem }
#eaten-by, .hint { padding: 0.6rem 0.8rem }
#eaten-by { margin-right: 3rem; padding-right: 0 }
#eaten-by strong { font-size: 1.45rem; font-weight: 700; letter-spacing: -0.02em }
.seat { position: absolute; top: 3rem; right: 0.8rem; color: var(--faint-ink); font-size: 0.72rem; line-height: 1.25; text-align: right }
.seat strong { display: block; color: var(--ink); font-size: 1.1rem; font-weight: 700 }
dl { display: grid; grid-template-columns: 3.3rem 5.9rem 1fr; gap: 0.4rem; padding: 0 0.8rem 0.7rem }
dl div { display: block }
dt { color: var(--faint-ink); font-size: 0.72rem }
dd { font-size: 0.83rem; font-weight: 700; white-space: nowrap }
.buttons { display: flex; flex-wrap: wrap; gap: 0.4rem; padding: 0.55rem 0.8rem; border-top: 2px dashed #c9d1dc }
.buttons .ghost { margin-left: auto }

ol { margin: 0.35rem 0 0.5rem; list-style: none }
li button, .own { display: grid; grid-template-columns: 1.1rem 5.6rem 1fr 4rem; gap: 0.3rem; align-items: center; width: 100%; height: 1.5rem; min-height: 0; padding: 0; font-size: 0.85rem }
li button:hover { background: #17233b10 }
.name { font-weight: 700; white-space: nowrap }
.name :global(svg), .note :global(svg) { display: inline; width: 0.95em; height: 0.95em; margin-left: 0.2em; color: var(--red); vertical-align: -0.1em }
.order, .dates, .note { color: var(--faint-ink); font-size: 0.75rem; font-variant-numeric: tabular-nums }
.life { width: 100%; height: 1.5rem; overflow: visible }
.life rect { fill: var(--family) }
.life path { stroke: var(--ink); stroke-width: 2; stroke-linecap: round; vector-effect: non-scaling-stroke }

.pupils:focus-visible { border-radius: 0.2rem; outline: 2px solid var(--red); outline-offset: 0.25rem }
#heirs { font-size: 1.45rem; font-weight: 700; line-height: 1.3; letter-spacing: -0.02em }
#share { font-size: 0.85rem }
.pupils ol { margin: 0.6rem 0; border-top: 1px solid #c9d1dc }
.pupils li { border-bottom: 1px solid #c9d1dc }
.pupils li button, .own { grid-template-columns: 5.6rem 2.2rem 1fr 2.5rem; height: 2.2rem }
.own .name { grid-column: span 2; font-weight: 400 }
.pupils button .name { text-decoration: underline; text-underline-offset: 0.15em }
.portion { width: 100%; height: 1.5rem }
.portion rect { fill: var(--family) }
.count { font-weight: 700; font-variant-numeric: tabular-nums; text-align: right }
.back { margin-bottom: 0.6rem }

/* With large text on a phone, what was side by side is stacked, and each bar keeps some room. */
@media (width < 20rem) {
  #eaten-by { margin-right: 0.8rem; padding-bottom: 0.2rem }
  .seat { position: static; padding: 0 0.8rem 0.5rem; text-align: left }
  .seat strong { display: inline }
  dl { display: flex; flex-wrap: wrap; column-gap: 1rem }

  .lessons li button { grid-template: "order name bar" 1fr "order dates bar" 1fr / 1.1rem 5.6rem 1fr; row-gap: 0; height: 2.6rem }
  .pupils li button, .own { grid-template: "name bar count" 1fr "dates bar count" 1fr / 5.6rem 1fr 2.3rem; row-gap: 0; height: 2.6rem }
  .order { grid-area: order; align-self: start; line-height: 1.3rem }
  .name { grid-area: name }
  .own .name { grid-area: name / name / dates }
  .dates { grid-area: dates; align-self: start }
  .life, .portion { grid-area: bar }
  .life { height: 2.6rem }
  .count { grid-area: count }
}

@media (forced-colors: active) {
  .segmented button[aria-pressed="true"] { forced-color-adjust: none; background: CanvasText; color: Canvas }
  .life rect, .portion rect { stroke: CanvasText; vector-effect: non-scaling-stroke }
  .life path { stroke: CanvasText; filter: drop-shadow(1px 0 Canvas) drop-shadow(-1px 0 Canvas) }
  .name :global(svg), .note :global(svg) { color: inherit }
}
