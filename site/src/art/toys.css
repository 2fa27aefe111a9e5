.toy { stroke-linejoin: round; stroke-linecap: round }
.wood, .cube, .book, .lintel, .cushion, .drum, .drumskin, .hoop { stroke: var(--ink); stroke-width: 2.5 }

.paint-0 { --paint: #c4483e }
.paint-1 { --paint: #d99a2b }
.paint-2 { --paint: #3f8f76 }
.paint-3 { --paint: #4f7cc0 }
.paint-4 { --paint: #9a5a9e }

.wood { fill: var(--wood) }
.sheen { stroke: #fff4; stroke-width: 3 }
.cube { fill: #efd3a0 }
.cube-face, .book { fill: var(--paint) }
.letter { fill: var(--cream); font: 700 36px var(--font-heading); text-anchor: middle }
.tooling { stroke: var(--gold); stroke-width: 3 }
.book-label { fill: var(--cream); opacity: 0.75 }

.carving { fill: #0002 }
.diamond { fill: #f3d9a4; opacity: 0.65 }
.lintel { fill: var(--dress) }
.fits, .fits-size { fill: white; text-anchor: middle; font-family: var(--font-sans); font-weight: 800 }
.fits { font-size: 16px; letter-spacing: 1px }
.fits-size { font-size: 42px }
.posts { fill: #5d3b22; color: var(--dress) }
.posts > g { opacity: 0.3 }

.cushion { fill: #e889a6 }
.stitches, .tuft { fill: none; stroke-width: 2.5 }
.stitches { stroke: #ffe3ea; stroke-dasharray: 6 7 }
.tuft { stroke: #a8456a }

.drum { fill: #c93a35 }
.cords { fill: none; stroke: var(--cream); stroke-width: 3 }
.drumskin { fill: var(--cream) }
.hoop { fill: var(--gold) }
