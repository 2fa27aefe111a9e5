p { font-size: 1rem }
.lessons { display: grid; grid-template-columns: 1fr 1fr; gap: 0.8rem }
figure { margin: 0; padding: 0.6rem; border-radius: 10px; background: #1f3a4d; text-align: center }
figure svg { width: 100%; max-height: 8rem; margin-inline: auto }
figcaption { color: var(--cream); font-size: 0.95rem; font-weight: 700 }
.trail { fill: none; stroke: var(--cream); stroke-width: 5; stroke-linecap: round; stroke-dasharray: 0 13 }

h3 small { margin-left: 0.5em; color: var(--muted-foreground); font-weight: 400 }
.keys :global(dl) { display: grid; grid-template-columns: 1fr 1fr; gap: 0 2rem }
@media (hover: none) { .keys { display: none } }
