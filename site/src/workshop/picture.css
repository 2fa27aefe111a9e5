.picture { display: block; width: 100%; border-radius: 12px; box-shadow: 0 14px 40px #000a }

.outline > rect { fill: transparent; stroke-width: 2.5; vector-effect: non-scaling-stroke }
.marked > rect { fill: #ff3b2f55; stroke: #ff6a55 }
.chosen > rect { stroke: var(--cream); stroke-dasharray: 7 5 }
.warning-sign circle { fill: #d6362f; stroke: var(--cream); stroke-width: 3 }
.warning-sign path { stroke: var(--cream); stroke-width: 5; stroke-linecap: round }
