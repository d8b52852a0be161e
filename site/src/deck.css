#deck { outline: none; display: grid; grid-template-columns: minmax(0, 1fr) 19.5rem; gap: var(--margin); padding: 0.9rem var(--margin) var(--margin) }

section :global([role="tablist"]) { display: flex; flex-wrap: wrap; gap: 0.25rem; margin: 0; padding: 0; border: 0; box-shadow: none; overflow: visible }
section :global([role="tab"]) {
  flex: 1 1 auto;
  justify-content: center;
  height: 2.4rem;
  margin: 0;
  padding: 0 0.3rem;
  border: 0;
  border-radius: 0.5rem 0.5rem 0 0;
  box-shadow: none;
  background: #e6e9ee;
  color: var(--ink);
  /* The middle term grows with the reader's font size, as well as with the window. */
  font-size: clamp(0.72rem, 2.4vw + 1rem - 16px, 1rem);
  font-weight: 700;
}
section :global([role="tab"]:hover) { background: var(--yellow) }
section :global([role="tab"][aria-selected="true"]) { background: var(--ink); color: white }
section :global([role="tabpanel"]) { display: block; margin: 0; padding: 0; border-radius: 0 0 0.5rem 0.5rem; background: var(--ink); color: white }

.announcement { display: grid; padding: 0.55rem 0.8rem; font-size: 0.9rem }
.announcement p { grid-area: 1 / 1; margin: 0 }
.announcement strong { color: var(--yellow) }

.key { display: flex; flex-wrap: wrap; gap: 0.2rem 0.9rem; margin: 0; padding: 0.45rem 0.8rem; font-size: 0.8rem; list-style: none }
.key li { margin: 0 }
.key .unit { flex-grow: 1 }
.fresh svg { display: inline-block; width: 1rem; height: 1rem; margin: -0.2rem 0.2rem -0.2rem -0.15rem; vertical-align: 0; fill: var(--fresh) }
.emphasis, .brightness { display: flex; flex-wrap: wrap; gap: inherit }
.swatch.darker { --family: #626a7a }

/* It keeps its room, so that neither pointing nor the switch moves what's below it. */
.unseen { visibility: hidden }

/* The families close ranks before they wrap, and then they wrap together. */
.families { display: flex; flex: 99 1 auto; flex-wrap: wrap; gap: 0.3rem; justify-content: space-between; max-width: 30.5em; white-space: nowrap }

@media (width < 64rem) {
  #deck { grid-template-columns: minmax(0, 1fr) }
}

@media (width < 40rem) {
  section :global([role="tabpanel"]) { margin: 0 calc(-1 * var(--margin)); border-radius: 0 }
  .key { column-gap: 0.6rem; font-size: clamp(0.68rem, 3.4vw, 0.72rem) }
  .families { gap: 0.2rem }
  .emphasis { font-size: 0.68rem }
}

@media (width < 20rem) {
  .families { display: grid; grid-template-columns: repeat(3, auto) }
}

@media (forced-colors: active) {
  section :global([role="tab"][aria-selected="true"]) { forced-color-adjust: none; background: CanvasText; color: Canvas }
  .fresh path { stroke: CanvasText; stroke-width: 1 }
}
