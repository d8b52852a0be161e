.timeline { display: flex; flex-wrap: wrap; gap: 0.5rem 1rem; align-items: center; margin-top: 0.6rem }
p { margin: 0 }
.play { width: 6rem; height: 2.9rem; font-weight: 700 }
.now { width: 10.2rem; font-size: 0.8rem; font-variant-numeric: tabular-nums; white-space: nowrap }
.now strong { display: block; font-size: 2.4rem; font-weight: 700; line-height: 1; letter-spacing: -0.03em }
.now span { display: block; line-height: 1.35 }

.track { position: relative; flex: 1 1 20rem; padding-top: 1.1rem; container-type: inline-size }
.bars { position: relative; height: 2.8rem; border-bottom: 2px solid var(--ink) }
.bars svg { position: absolute; width: 100%; height: 100% }
.to-come { fill: #c9d1dc }
.past { fill: var(--ink) }
.past:has(+ .hers) { fill: #8e9cad }
.hers { fill: var(--red) }
.drought { position: absolute; height: 100%; background: #ffe9a3 }
.drought span { position: absolute; bottom: 100%; left: 50%; translate: -50%; font-size: 0.72rem; white-space: nowrap }
.drought.current { background: var(--yellow); font-weight: 700 }
.axis { display: flex; gap: 1rem; justify-content: space-between; color: var(--faint-ink); font-size: 0.75rem; text-align: center }

/* The first three droughts are close together, so two names lean into the room on their left. */
@container (30rem <= width < 38rem) {
  .drought:nth-of-type(1) span { translate: -82% }
  .drought:nth-of-type(2) span { translate: -62% }
}

@container (width < 30rem) {
  .drought:not(.current) span { display: none }
  .drought:last-of-type span { translate: -70% }
}

/* The slider sticks out by half its thumb, so that the thumb's middle lines up with the bars. */
input {
  --thumb:
    radial-gradient(circle, white 3px, var(--red) 4px 9px, white 10px 10.5px, transparent 11px),
    linear-gradient(var(--red) 0 0) center / 3px 100% no-repeat;
  position: absolute;
  top: 1.1rem;
  left: -11px;
  width: calc(100% + 22px);
  max-width: none;
  height: 2.8rem;
  margin: 0;
  appearance: none;
  background: none;
  cursor: ew-resize;
  touch-action: pan-y;
}
input::-webkit-slider-runnable-track { height: 100%; background: none }
input::-moz-range-track { background: none }
input::-webkit-slider-thumb { appearance: none; width: 22px; height: 2.8rem; margin: 0; border: 0; border-radius: 0; box-shadow: none; background: var(--thumb) }
input::-moz-range-thumb { width: 22px; height: 2.8rem; border: 0; border-radius: 0; box-shadow: none; background: var(--thumb) }

/* High contrast drops backgrounds and leaves fills alone, so these are mixed from the theme's colors. */
@media (forced-colors: active) {
  .to-come { fill: color-mix(in srgb, CanvasText 43%, Canvas) }
  .past, .past:has(+ .hers) { fill: CanvasText }
  .drought, .drought.current { forced-color-adjust: none; background: color-mix(in srgb, #f5a623 40%, Canvas); outline: 1px solid CanvasText }
  .drought span { forced-color-adjust: auto }
  input::-webkit-slider-thumb { forced-color-adjust: none }
  input::-moz-range-thumb { forced-color-adjust: none }
}
