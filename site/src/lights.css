path { fill: none; stroke-linecap: round; stroke-linejoin: round }

.strip { stroke: #0b1222; stroke-width: 11 }
#lights { stroke: #fffbd6; stroke-width: 8; stroke-dasharray: 0 18; animation: toward-exit 0.6s linear 20 }
.side-strip { stroke: #0b1222; stroke-width: 5 }
#side-lights, #trail { stroke: #fffbd6; stroke-width: 4.5; stroke-dasharray: 0 12 }
.traveler { fill: white }

@keyframes toward-exit {
  to { stroke-dashoffset: -18 }
}

@media (prefers-reduced-motion: reduce) {
  #lights { animation: none }
}
