/* The picture is as large as it can be while the bars above and below it stay in the window. */
main {
  display: grid;
  align-content: center;
  gap: 0.6rem;
  width: min(100% - 1.5rem, max(46rem, (100dvh - 11.5rem) * 1240 / 680));
  min-height: 100dvh;
  margin-inline: auto;
}
header, footer {
  display: flex;
  flex-wrap: wrap;
  align-items: center;
  justify-content: space-between;
  gap: 0.5rem 1rem;
}
.theater { position: relative }
.tip { color: var(--cream); font: italic 1.1rem/1.3 var(--font-heading); text-align: center }
nav { display: flex; gap: 0.4rem }
