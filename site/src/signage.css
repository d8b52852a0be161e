.aisles { fill: none; stroke: #8fa0bf; stroke-width: 3; stroke-dasharray: 14 10 }
.sign { fill: white; stroke: var(--rock); stroke-width: 3; stroke-linejoin: round; paint-order: stroke; text-anchor: middle }
.title { font-size: 36px; font-weight: 700 }
.detail { font-size: 27px; fill: #cdd7ea }

@media (prefers-reduced-motion: no-preference) {
  .aisles, .sign { animation: appear 0.8s }
}

@keyframes appear {
  from { opacity: 0 }
}
