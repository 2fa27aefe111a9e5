.arc, .verdict { animation: appear 0.3s }
.soft { color: var(--cream) }
.hard { color: #ff9a76 }
.happy { color: #9cf0a8 }

.dots { fill: none; stroke: currentColor; stroke-width: 7; stroke-linecap: round; opacity: 0.85 }
.onward { stroke-width: 5; opacity: 0.35 }
.ghost-doll { opacity: 0.35 }

@keyframes appear { from { opacity: 0 } }
