hgroup { display: grid; gap: 0 }
h1 {
  color: var(--gold);
  font: 700 0.75rem var(--font-sans);
  letter-spacing: 0.16em;
  text-transform: uppercase;
}
h2 { font: 700 1.6rem/1.2 var(--font-heading) }
h2 small { margin-left: 0.3em; color: var(--muted-foreground); font: 0.85rem var(--font-sans); white-space: nowrap }

.scoreboard { display: flex; align-items: center; gap: 1.1rem }
.family { min-width: 0; height: 2.9rem }
.member { transition: opacity 0.3s }
.shed { opacity: 0.22 }
.goal { stroke: var(--gold); stroke-width: 6; stroke-linecap: round }

dl { display: flex; gap: 1.1rem; margin: 0; text-align: center }
dl > div { display: block }
dt { color: var(--muted-foreground); font-size: 0.75rem; white-space: nowrap }
dd { margin: 0; font-size: 1.35rem; font-weight: 700; line-height: 1.15 }
.matched dd { color: #9cf0a8 }

/* It hangs below the count, so that nothing moves as it comes and goes. */
.tosses { position: relative }
dd.helped { position: absolute; top: 100%; left: 50%; translate: -50%; color: var(--gold); font-size: 0.7rem; line-height: 1 }

@media (max-width: 46rem) {
  h1 { font-size: 0.65rem }
  h2 { font-size: 1.2rem }
  hgroup { flex: 1 1 9rem }
  .scoreboard, dl { gap: 0.8rem }
}

@media (max-height: 32rem) and (orientation: landscape) {
  h1 { font-size: 0.6rem }
  h2 { font-size: 1.05rem }
  .family { display: none }
  dl { display: grid; grid-template-columns: 1fr 1fr; gap: 0.1rem 1rem; text-align: left }
  dd { font-size: 1.1rem }
  .tosses dd { display: inline-block }
  dd.helped { position: static; margin-left: 0.3rem; translate: none }
}

/* A maker's title may be long, and is cut short so that the bar keeps to its rows. */
.own { flex: 1 1 9rem; grid-template-columns: minmax(0, 1fr); min-width: 0 }
.own h2 { display: flex; align-items: baseline }
.own .title { overflow: hidden; text-overflow: ellipsis; white-space: nowrap }
@media (min-width: 46.01rem) and (min-height: 32.01rem) { .own h2 { font-size: 1.3rem } }
