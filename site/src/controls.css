.aiming { display: flex; align-items: center; gap: 0.5rem 1rem }
.aiming label { display: flex; align-items: center; gap: 0.5rem; color: var(--muted-foreground) }
.aiming input { width: 6.5rem }
.reading { min-width: 2.6em; color: var(--foreground); font-variant-numeric: tabular-nums }
.primary { min-width: 5rem }
.retries { display: flex; gap: 0.5rem }
