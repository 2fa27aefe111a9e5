.picture {
  display: block;
  width: 100%;
  border-radius: 12px;
  box-shadow: 0 14px 40px #000a;
  touch-action: none;
  user-select: none;
  -webkit-user-select: none;
}
.picture:focus:not(:focus-visible) { outline: none }
.outline { cursor: grab }
.handle { cursor: nesw-resize }
.dragging, .dragging .outline { cursor: grabbing }

.outline > rect { fill: transparent; stroke-width: 2.5; vector-effect: non-scaling-stroke }
.marked > rect { fill: #ff3b2f55; stroke: #ff6a55 }
.chosen > rect { stroke: var(--cream); stroke-dasharray: 7 5 }
.warning-sign circle { fill: #d6362f; stroke: var(--cream); stroke-width: 3 }
.warning-sign path { stroke: var(--cream); stroke-width: 5; stroke-linecap: round }
.handle circle { fill: var(--gold); stroke: var(--ink); stroke-width: 2.5 }
.handle path { fill: none; stroke: var(--ink); stroke-width: 2.2; stroke-linecap: round; stroke-linejoin: round }

@media (hover: hover) { .outline:not(.chosen, .marked):hover > rect { stroke: #fff4dc66 } }

/* The picture is small on a phone, so its signs are drawn larger there. */
@media (max-width: 46rem) { .handle > *, .warning-sign > * { scale: 1.7 } }
