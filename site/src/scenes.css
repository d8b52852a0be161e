.rock { fill: var(--rock) }
.line, .hide, .ear, .tusk, .salt, .chair, .window { fill: none; stroke: var(--ink); stroke-width: 2.5; stroke-linecap: round; stroke-linejoin: round }
.hide { fill: #aeb9c6 }
.ear { fill: #8e9cad }
.tusk, .salt, .window { fill: white }
.chair, .arrowhead { fill: var(--red) }
.arrow { fill: none; stroke: var(--red); stroke-width: 8 }
.sun { fill: #f5a623 }
.rays { fill: none; stroke: #f5a623; stroke-width: 10; stroke-dasharray: 2.5 7.5 }
.lights { stroke: #fffbd6; stroke-width: 8; stroke-linecap: round; stroke-dasharray: 0 18.4 }
text { fill: white; font-size: 17px; font-weight: 700; text-anchor: middle }
