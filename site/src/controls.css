.aiming { display: flex; align-items: center; gap: 0.5rem 1rem }
.aiming label { display: flex; align-items: center; gap: 0.5rem; color: var(--muted-foreground) }
.aiming input { width: 6.5rem }
.reading { min-width: 2.6em; color: var(--foreground); font-variant-numeric: tabular-nums }
.primary { min-width: 5rem }
.retries { display: flex; gap: 0.5rem }

/* It's taller than the tip beside it, and mustn't move the picture as it comes and goes. */
.take-over { position: relative; flex: none; margin-block: -0.3rem; color: var(--gold) }

@media (max-width: 46rem) {
  .aiming { display: grid; grid-template-columns: 1fr auto }
  .aiming label { grid-column: 1 }
  .name { width: 3.8rem }
  .aiming input { flex: 1 }
  .primary { grid-area: 1 / 2 / 3; height: 100% }
  .retries > * { flex: 1 }
}

/* Or "Stop showing" would run off the narrowest phones. */
@media (max-width: 23rem) { .retries > * { gap: 0.2rem; padding-inline: 0.2rem } }

/* There's no room for the sliders. Toss has to stay, since the arrow keys give it the focus. */
@media (max-height: 32rem) and (orientation: landscape) {
  .aiming { display: grid; grid-template-columns: 1fr; width: 100% }
  .aiming label { display: none }
  .primary { grid-area: auto; height: auto }
  .retries { display: grid; grid-template-columns: auto auto; gap: 0.3rem; width: 100% }
  .retries > * { gap: 0.2rem; padding-inline: 0.2rem }
  .retries > :last-child { grid-column: span 2 }
}
