path { stroke: white; stroke-width: 2 }
.edge { stroke: var(--rock); stroke-width: 5 }
circle, rect { fill: white; stroke: var(--rock); stroke-width: 3 }
.eater rect { fill: var(--yellow) }
text { fill: var(--ink); font-weight: 700; text-anchor: middle }
