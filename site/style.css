@import "stet/look";

@palette { color: #f2b632; gray: warm }

:root {
  color-scheme: dark;
  --font-heading: "Iowan Old Style", "Palatino Linotype", Palatino, Georgia, serif;
  --secondary: light-dark(#fff4dc, #392726);
  --accent: var(--secondary);
  --popover: light-dark(#fff4dc, #24171b);
  --radius: 10px;
  --ink: #2b1410;
  --cream: #fff4dc;
  --gold: #f7c548;
  --wood: #c58a4a;
}

/* Each size has its own colors, which are shared by the arches and the exits that ask for it. */
.size-5 { --dress: #d6362f; --scarf: #f7c548 }
.size-4 { --dress: #2f78d0; --scarf: #f2803a }
.size-3 { --dress: #2a9659; --scarf: #e8476a }
.size-2 { --dress: #9a50cc; --scarf: #52cfc6 }
.size-1 { --dress: #e8701c; --scarf: #ff9fbd }

/* A gate shares a color with its switches, their tags and the cords between them. */
.circuit-0 { --circuit: #55dcd2 }
.circuit-1 { --circuit: #ff8fc0 }
.circuit-2 { --circuit: #c4e35a }
.no-circuit { --circuit: #a89c98 }
.cord { fill: none; stroke: var(--circuit); stroke-width: 2.5; stroke-linejoin: round; opacity: 0.3 }
.on .cord { opacity: 0.8 }

.blue-wall { --wallpaper: #1f3a4d }
.green-wall { --wallpaper: #1d4038 }
.plum-wall { --wallpaper: #3d2745 }
.indigo-wall { --wallpaper: #2b2f55 }

body { min-height: 100dvh; background: radial-gradient(ellipse at 50% 40%, #33201f, #170f13 80%) fixed }

/* Words that are written over the picture. */
.lettering {
  fill: currentColor;
  stroke: #170f13;
  stroke-width: 6;
  stroke-linejoin: round;
  paint-order: stroke;
  font: 700 23px var(--font-sans);
  text-anchor: middle;
}

/* The picture is small on a phone, so its words are drawn larger there. */
@media (max-width: 46rem) {
  .lettering { font-size: 34px; stroke-width: 9 }
}

/* She still flies, since that's the game, but nothing else moves. */
@media (prefers-reduced-motion: reduce) {
  main * { animation: none !important; transition: none !important }
}

/* In a wide window, Toss is in the corner where a message would go. */
@media (orientation: landscape) { .toasts { --toasts-inset: 1rem auto auto 1rem } }
