section { display: grid; grid-template-columns: repeat(9, minmax(0, 1fr)); gap: 0.3rem }
h3 { grid-column: 1 / -1; margin: 0; font: 700 1.05rem var(--font-heading) }
h3 small { margin-left: 0.3em; color: var(--muted-foreground); font: 0.85rem var(--font-sans) }
button { display: grid; grid-template-columns: minmax(0, 1fr); justify-items: center; gap: 0.1rem; height: auto; padding: 0.3rem 0.1rem; font-size: 0.8rem }
button svg { width: min(100%, 4.4rem); height: 2.5rem }

@media (max-width: 46rem), (max-height: 32rem) {
  section { grid-template-columns: repeat(5, minmax(0, 1fr)) }
  button { font-size: 0.7rem }
  button svg { height: 1.7rem }
}
