.panel { width: min(42rem, 100vw - 1.5rem); max-width: none }
.wide-panel { width: min(62rem, 100vw - 1.5rem) }
header { display: flex; align-items: center; gap: 1rem }
h2 { font: 700 1.6rem var(--font-heading) }
.note { align-self: center; color: var(--gold) }
