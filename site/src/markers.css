#traveler { fill: var(--yellow); stroke: #0b1222; stroke-width: 10; stroke-linejoin: round; paint-order: stroke; font-weight: 700; text-anchor: middle }

/* The ring's sizes are all in ring.stet. */
circle { fill: none; stroke-linecap: round; stroke-linejoin: round }
.halo { stroke: #0b1222 }
.ring { stroke: white }
