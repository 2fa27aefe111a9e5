/* The picture is as large as it can be while the bars above and below it stay in the window. */
main {
  display: grid;
  grid-template-columns: minmax(0, 1fr);
  align-content: center;
  gap: 0.6rem;
  width: min(100% - 1.5rem, max(46rem, (100dvh - 11.5rem) * 1240 / 680));
  min-height: 100dvh;
  margin-inline: auto;
}
header, footer {
  display: flex;
  flex-wrap: wrap;
  align-items: center;
  justify-content: space-between;
  gap: 0.5rem 1rem;
}
.captioned { display: contents }
.theater { position: relative }
.caption { display: flex; align-items: center; justify-content: center; gap: 0.5rem 1rem }
.tip { min-height: 1.3em; margin: 0; overflow-wrap: anywhere; color: var(--cream); font: italic 1.1rem/1.3 var(--font-heading); text-align: center }
nav { display: flex; flex-wrap: wrap; gap: 0.4rem }
.turn-phone { display: none; color: var(--muted-foreground); text-align: center }

/* A phone that's upright. The title and the menu share a row, with the scores below them. */
@media (max-width: 46rem) {
  main { align-content: start; gap: 0.9rem; padding-block: 0.9rem }
  header > :global(.scoreboard) { order: 1; width: 100%; justify-content: space-between }
  footer { flex-direction: column-reverse; align-items: stretch; gap: 1rem }
  .caption { flex-direction: column; justify-content: start; min-height: 4.8rem }
}
@media (max-width: 46rem) and (orientation: portrait) and (pointer: coarse) {
  .caption { min-height: 5.6rem }
  .turn-phone { display: block; order: 1 }
}

/* A phone on its side. The picture gets the height, and the rest goes down the right. */
@media (max-height: 32rem) and (orientation: landscape) {
  main {
    grid-template: auto 1fr auto / minmax(0, calc((100dvh - 3.8rem) * 1240 / 680)) 10.5rem;
    justify-content: center;
    gap: 0.3rem 0.7rem;
    width: calc(100% - 1rem);
    padding-block: 0.4rem;
  }
  /* Take over stays in the window, even if the buttons down the right run past its foot. */
  .captioned {
    position: sticky;
    top: 0.4rem;
    display: grid;
    grid-area: 1 / 1 / 4;
    grid-template: 1fr auto / minmax(0, 1fr);
    align-self: start;
    gap: 0.3rem;
    min-height: calc(100dvh - 0.8rem);
  }
  .theater { align-self: center }
  .caption { flex-direction: row; justify-content: center; min-height: 0 }
  .tip { min-height: 2.2em; font-size: 0.85rem; line-height: 1.1 }
  header { grid-area: 1 / 2; align-content: start }
  footer { grid-area: 2 / 2 / 4; align-self: end; flex-direction: column; gap: 0.3rem }
}

/* The workshop has a grid of its own. It starts at the top, so that the picture stays still during a drag. */
main.building { grid-template: none / minmax(0, 1fr); align-content: start; width: calc(100% - 1.5rem) }
