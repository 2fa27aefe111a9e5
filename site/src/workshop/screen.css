/* The picture is as large as it can be with the pieces below it, and the fields go down the right. */
.workshop {
  display: grid;
  grid-template:
    "head actions" auto
    "bench side" auto
    "supplies side" 1fr
    / minmax(0, max(26rem, (100dvh - 14.5rem) * 1240 / 680)) 18.5rem;
  justify-content: center;
  gap: 0.6rem 1rem;
  padding-block: 0.6rem;
}
header { grid-area: head; display: flex; align-items: center; justify-content: space-between; gap: 1rem }
hgroup { flex: 1 1 0; display: grid; grid-template-columns: minmax(0, 1fr); gap: 0 }
h1 { color: var(--gold); font: 700 0.75rem var(--font-sans); letter-spacing: 0.16em; text-transform: uppercase }
h2 { overflow: hidden; font: 700 1.6rem/1.2 var(--font-heading); text-overflow: ellipsis; white-space: nowrap }

.bench { grid-area: bench; display: grid; gap: 0.5rem }
.verdict-line { margin: 0; color: var(--cream); font: italic 1.1rem/1.3 var(--font-heading); text-align: center }
.broken, .fault { color: #ff9a76 }

.actions { grid-area: actions; display: flex; align-items: center; gap: 0.4rem }
.actions > :global(*) { flex: 1 1 auto; padding-inline: 0.5rem }
.supplies { grid-area: supplies }

/* It scrolls, so that a long list of faults never moves the picture. */
aside {
  grid-area: side;
  contain: size;
  overflow-y: auto;
  display: flex;
  flex-direction: column;
  gap: 1rem;
  padding: 0.9rem;
  border: 1px solid #fff2;
  border-radius: 12px;
  background: var(--popover);
}
aside > * { flex: none; margin: 0 }
.hint { color: var(--muted-foreground); font-size: 0.85rem }
@media (hover: none) { .hint { display: none } }
.faults { display: grid; gap: 0.3rem }
h3 { margin: 0; font: 700 1.05rem var(--font-heading) }
.fault { display: flex; align-items: start; justify-content: start; gap: 0.4rem; height: auto; text-align: left; white-space: normal }
.fault :global(svg) { flex: none; margin-top: 0.15em }

/* A phone that's upright. The picture stays in view while the fields scroll under it. */
@media (max-width: 46rem) {
  .workshop { grid-template: "head" "bench" "actions" "supplies" "side" / minmax(0, 1fr); padding-block: 0 }
  h1 { font-size: 0.65rem }
  h2 { font-size: 1.2rem }
  .verdict-line { min-height: 2.4em; font-size: 0.95rem; line-height: 1.2 }
  aside { contain: none }
}
@media (max-width: 46rem) and (min-height: 36rem) and (max-aspect-ratio: 2 / 3) {
  .bench { position: sticky; top: 0; z-index: 1; margin-inline: -0.75rem; padding: 0.3rem 0.75rem; background: #1d1316 }
  aside :global(:is(input, select, textarea)) { scroll-margin-top: calc(55vw + 5rem) }
}

/* A phone on its side. The picture stays on the left, and the rest scrolls down the right. */
@media (max-height: 32rem) and (orientation: landscape) {
  .workshop {
    grid-template:
      "bench head" auto
      "bench actions" auto
      "bench supplies" auto
      "bench side" 1fr
      / minmax(0, calc((100dvh - 3.8rem) * 1240 / 680)) 15rem;
    gap: 0.4rem 0.7rem;
    padding-block: 0;
  }
  .bench { position: sticky; top: 0.4rem; align-self: start; gap: 0.3rem }
  .verdict-line { min-height: 0; font-size: 0.85rem; line-height: 1.1 }
  header { gap: 0.3rem }
  .actions :global(svg) { display: none }
  h1 { font-size: 0.6rem; letter-spacing: 0.05em }
  h2 { font-size: 0.9rem }
  aside { contain: none; padding: 0.5rem }
}
