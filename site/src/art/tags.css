.weight-tag rect { fill: var(--dress); stroke: var(--circuit); stroke-width: 2.5 }
.weight-tag text { fill: white; font: 800 18px var(--font-sans); text-anchor: middle }
