.cottage { stroke-linejoin: round; stroke-linecap: round }
.chimney, .logs, .roof, .sign, .inside, .door > path { stroke: var(--ink); stroke-width: 2.5 }
.chimney { fill: #b9a58c }
.logs { fill: #e2b877 }
.seams { stroke: #a9783c; stroke-width: 2 }
.roof { fill: var(--dress) }
.trim { fill: none; stroke: var(--cream); stroke-width: 6; stroke-dasharray: 0 13.4 }
.sign { fill: var(--cream) }
.wanted { fill: var(--ink); font: 800 34px var(--font-sans); text-anchor: middle }
.inside { fill: #ffe9a3 }
.open .inside { filter: drop-shadow(0 0 16px #ffd45e) }
.door { fill: #57331b; color: var(--dress); transform-origin: 44px 0; transition: scale 0.4s }
.open .door { scale: -0.28 1 }
