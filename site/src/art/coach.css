.coach { color: var(--cream); pointer-events: none }
.coach text { font-size: 32px }
.anchor, .stretch { fill: none; stroke: currentColor; stroke-width: 3; opacity: 0.7 }
.stretch { animation: stretch 2.4s infinite ease-in-out }
.pointer {
  fill: white;
  stroke: var(--ink);
  stroke-width: 2.5;
  translate: -70px 110px;
  animation: pull 2.4s infinite ease-in-out;
}

@keyframes stretch { 0%, 15%, 85%, 100% { scale: 0 } 60%, 80% { scale: 1 } }
@keyframes pull { 0%, 15% { translate: 0 0 } 60% { translate: -70px 110px } 85% { opacity: 1 } 100% { opacity: 0 } }
