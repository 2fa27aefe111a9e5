.painted { stroke-linejoin: round; stroke-linecap: round }
.dress, .scarf { stroke: var(--ink); stroke-width: 4 }
.dress { fill: var(--dress) }
.scarf { fill: var(--scarf) }
.shade { fill: #0003 }
.belt { stroke: var(--gold); stroke-width: 6 }
.rim { fill: none; stroke: #f3d9a4; stroke-width: 7 }
.hollow { fill: #6d4120; stroke: #f3d9a4; stroke-width: 7 }
.apron, .dot { fill: var(--cream) }
.numeral { fill: var(--ink); font: 800 52px var(--font-sans); text-anchor: middle }
.leaf { fill: #bfe3a0 }
.petals { stroke: var(--cream); stroke-width: 10 }
.pollen { fill: var(--scarf) }
.face { fill: #ffe6cc; stroke: var(--ink); stroke-width: 3 }
.hair { fill: #6b3517 }
.cheek { fill: #f58f87 }
.lips { fill: #c42735 }
.lashes { fill: none; stroke: var(--ink); stroke-width: 3.5 }
.glint { fill: white }
.silhouette { fill: currentColor }

.eyes { fill: var(--ink); transform-origin: 0 -47px; animation: blink 4.5s infinite }
@keyframes blink { 0%, 94%, 100% { scale: 1 } 97% { scale: 1 0.1 } }

/* A lid that comes off turns a somersault, and lands beside its cup. */
.loose-lid {
  filter: brightness(0.8);
  transform-origin: 0 -40px;
  transition: translate 0.25s;
  animation: fly-off 0.6s ease-in-out;
}
@keyframes fly-off {
  0% { translate: 0 0; rotate: -360deg; filter: none }
  40% { translate: 0 -150px }
}
