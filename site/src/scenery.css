.sun { fill: var(--yellow) }
.cloud { fill: white }
.rock { fill: var(--rock) }
.strata { fill: none; stroke: var(--rock-light); stroke-width: 56 }
.grass { fill: none; stroke: #4ba46c; stroke-width: 12; stroke-linejoin: round }
