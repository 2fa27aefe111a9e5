.wall { fill: var(--wallpaper); transition: fill 0.6s }
.sprig { fill: #fff; opacity: 0.05 }
.grain { fill: none; stroke: #3b1d0a; stroke-opacity: 0.22; stroke-width: 1.5; stroke-linecap: round }
.bunting { opacity: 0.4 }
.string { fill: none; stroke: var(--cream); stroke-width: 1.5 }
.flag { fill: var(--dress) }
.frame { fill: #a0632f; stroke: var(--ink); stroke-width: 2.5 }
.sheen { stroke: #fff3; stroke-width: 4 }
.beading { stroke: #f3d9a4; stroke-opacity: 0.55; stroke-width: 7; stroke-linecap: round; stroke-dasharray: 0 22.5 }
.window { opacity: 0.4 }
.night { fill: #090d26; stroke: #8f7452; stroke-width: 9 }
.moon { fill: var(--cream) }
.stars { stroke: var(--cream); stroke-width: 4; stroke-linecap: round }
.bars { stroke: #8f7452; stroke-width: 5 }
