.stage {
  display: block;
  width: 100%;
  border-radius: 12px;
  box-shadow: 0 14px 40px #000a;
  cursor: grab;
  touch-action: none;
  user-select: none;
  -webkit-user-select: none;
}
.pulling { cursor: grabbing }

.band { fill: none; stroke: var(--cream); stroke-width: 3; stroke-linecap: round; opacity: 0.7 }
.band.slack { opacity: 0.3 }
.knob { fill: var(--cream) }
