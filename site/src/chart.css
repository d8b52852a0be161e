svg { display: block; width: 100%; background: var(--sky); user-select: none; cursor: crosshair }

.backdrop { transition: opacity 1s, visibility 1s }
.backdrop.away { opacity: 0; visibility: hidden }

.footprints { fill: #8fa0bf; opacity: 0.16 }
.salt path { fill: var(--family); stroke: var(--rock); stroke-opacity: 0.35; stroke-width: 1 }
.salt .shade-1 { fill: color-mix(in srgb, var(--family) 50%, white) }
.salt .shade-2 { fill: color-mix(in srgb, var(--family) 80%, black) }
.dimmed path:not(.named) { fill-opacity: 0.78 }

/* Darkened salt is solid, since scoops that were see-through would brighten as they piled up. */
.salt .darkened { fill: var(--darkened) }
.salt .darkened.shade-1 { fill: color-mix(in srgb, var(--darkened) 92%, white) }
.salt .darkened.shade-2 { fill: color-mix(in srgb, var(--darkened) 88%, black) }

.seams { stroke: var(--rock); stroke-width: 2.5; stroke-linecap: round }
