.burst { --reach: 95px; color: var(--gold) }
.snug { color: #9cf0a8 }
.too_fast, .too_big { color: #ff9a76 }

.spark { fill: currentColor; opacity: 0; animation: scatter 0.55s ease-out }
.home { --reach: 210px }
.home .spark { fill: var(--scarf); animation-duration: 1.1s }
.words { font-size: 30px; animation: drift 1.2s forwards ease-out }

@keyframes scatter {
  0% { translate: 25px 0; opacity: 1; scale: 1.3 }
  70% { opacity: 1 }
  100% { translate: var(--reach) 0; scale: 0.5 }
}
@keyframes drift {
  65% { opacity: 1 }
  100% { translate: 0 -36px; opacity: 0 }
}
