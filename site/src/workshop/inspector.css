section { display: grid; gap: 0.6rem }
.which { display: flex; gap: 0.5rem }
.which select { flex: 1; min-width: 0; font-weight: 700 }
.fields { display: grid; grid-template-columns: repeat(2, minmax(0, 1fr)); gap: 0.6rem }
label { align-content: start; gap: 0.2rem; color: var(--muted-foreground); font-size: 0.85rem }
label > * { width: 100%; min-width: 0; color: var(--foreground) }
