.sparkle { fill: var(--fresh); stroke: #0b1222; stroke-width: 7; stroke-linejoin: round; paint-order: stroke; pointer-events: none }
