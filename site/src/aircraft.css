.fuselage { fill: var(--rock) }
.wing { fill: #8e9cad }
.engine { fill: var(--red) }
.tusk { fill: white; stroke: var(--rock); stroke-width: 5; stroke-linejoin: round }
.cockpit { fill: #3b4e74 }
.trunk { fill: none; stroke: var(--rock); stroke-width: 46; stroke-linecap: round }
.cushion { fill: #253759 }
.backrest { fill: none; stroke: #8fa0bf; stroke-width: 5; stroke-linecap: round }
text { fill: #cdd7ea; font-size: 26px; text-anchor: middle }
.letter { fill: white; font-size: 40px; font-weight: 700 }
