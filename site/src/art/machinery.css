.grille { fill: #0006; stroke: var(--circuit); stroke-width: 5 }
.lamp { fill: #2b1d1a; stroke: var(--circuit); stroke-width: 4 }
.on .lamp { fill: white; filter: drop-shadow(0 0 8px var(--circuit)) }

.socket { fill: var(--ink) }
.plate { fill: var(--circuit); stroke: var(--ink); stroke-width: 2; transition: translate 0.1s }
.on .plate { translate: 0 8px }

.bell { fill: var(--gold); stroke: var(--ink); stroke-width: 2.5; stroke-linejoin: round; transform-origin: 0 -26px }
.ribbon { fill: var(--circuit) }
.on .bell { animation: ring 1.2s ease-out; filter: drop-shadow(0 0 10px var(--gold)) }

@keyframes ring {
  15% { rotate: 34deg }
  35% { rotate: -26deg }
  55% { rotate: 16deg }
  75% { rotate: -8deg }
}
