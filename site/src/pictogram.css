.elephant {
  --hide: #aeb9c6;
  --far: #8e9cad;
  stroke: var(--ink);
  stroke-width: 2.5;
  stroke-linecap: round;
  stroke-linejoin: round;
  fill: none;
}
.calf { --hide: #ffd45e; --far: #eeb52e; stroke-width: 3.5 }
.hide { fill: var(--hide) }
.far { fill: var(--far) }
.trunk-edge { stroke-width: 16 }
.calf .trunk-edge { stroke-width: 18 }
.trunk { stroke: var(--hide); stroke-width: 11 }
.tusk { fill: white; stroke-width: 2 }
.calf .tusk { display: none }
.eye { fill: var(--ink); stroke: none }

.exit-sign { fill: white; font-size: 17px; font-weight: 700; text-anchor: middle }
.exit-sign rect { fill: var(--green) }
