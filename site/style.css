@import "stet/look";

@palette { color: #c8202f; gray: cool; buttons: ink }

/* A laminated card has a few flat inks, and looks the same at night. */
:root {
  --font-sans: "Helvetica Neue", Helvetica, Arial, "Liberation Sans", sans-serif;
  --radius: 0.4rem;
  --margin: clamp(0.75rem, 2vw, 1.5rem);
  --paper: #fffdf8;
  --ink: #17233b;
  --faint-ink: #556078;
  --red: #c8202f;
  --yellow: #ffd23f;
  --fresh: #fff200;
  --green: #0b8043;
  --sky: #d9ecf5;
  --rock: #1b2944;
  --rock-light: #1f2f4d;
}

html { background: #c9d1dc }
body { padding: clamp(0rem, 2vw - 0.75rem, 0.9rem); background: none; color: var(--ink) }

.family-acacia { --family: #ff7f73; --darkened: #8b4843 }
.family-baobab { --family: #f7bd45; --darkened: #725a28 }
.family-cedar { --family: #45cdb0; --darkened: #27695b }
.family-doum { --family: #e58ae6; --darkened: #7b4b7d }
.family-ebony { --family: #5fb0ff; --darkened: #356292 }
.family-fig { --family: #a9d152; --darkened: #52652c }

/* The sky is the one part of the chart where buttons can't hide a scoop. */
.zoomable-buttons { inset: 0.5rem auto auto 0.5rem }
@media (width < 40rem) {
  .zoomable { padding-top: 2.2rem; background: var(--sky) }
}

.swatch {
  display: inline-block;
  width: 0.7rem;
  height: 0.8rem;
  margin-right: 0.35rem;
  vertical-align: -0.1rem;
  background: var(--family, white);
  clip-path: polygon(50% 0, 100% 25%, 100% 75%, 50% 100%, 0 75%, 0 25%);
}

/* High contrast drops backgrounds. A swatch keeps its color, inside an outline in the theme's ink. */
@media (forced-colors: active) {
  /* This red stands out from both black and white. */
  :root { --red: #f02a36 }

  .swatch { position: relative; forced-color-adjust: none; background: CanvasText }
  .swatch::before { content: ""; position: absolute; inset: 1px; background: var(--family, white); clip-path: inherit }
}
