.dial { --dial: #0560b0 }
.fading-in { animation: appear 0.5s 0.4s backwards }
.face { fill: var(--dial); fill-opacity: 0.2 }
.zone { fill: var(--dial); fill-opacity: 0.14; stroke: white; stroke-opacity: 0.55; stroke-width: 1.5; transition: fill-opacity 0.15s }
.zone.active { fill-opacity: 0.5 }

text {
  fill: white;
  font: 700 23px var(--font-sans);
  letter-spacing: 0.12em;
  text-anchor: middle;
  text-transform: uppercase;
  paint-order: stroke;
  stroke: #0a3a6688;
  stroke-width: 5;
  stroke-linejoin: round;
}

text.active { fill: #ffe680 }
text.height, text.time { fill: var(--ink); stroke: none; font-size: 36px; font-variant-numeric: tabular-nums; letter-spacing: 0; text-anchor: end; text-transform: none }
text.time { text-anchor: start }

.time-left { fill: none; stroke: white; stroke-width: 5 }
.gate { fill: none; stroke: #ffd23f; stroke-width: 16; stroke-linecap: round }
.needle { fill: white; stroke: #0a2540; stroke-width: 3 }
.needle path { stroke: white; stroke-width: 4; stroke-dasharray: 1 11; stroke-linecap: round }
.needle.upright { fill: #35e08b }
.needle.upright path { stroke: #35e08b; stroke-width: 7; stroke-dasharray: none }
.tether { fill: white; stroke: white; stroke-width: 2; opacity: 0.6 }

@keyframes appear { from { opacity: 0 } }

@media (max-width: 60rem), (max-height: 32rem) {
  text { font-size: 29px; letter-spacing: 0.05em }
  text.height, text.time { font-size: 44px }
}
