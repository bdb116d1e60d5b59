.art { --fill: var(--tint); --edge: color-mix(in srgb, var(--fill) 52%, #170f08) }
.art.wilted { --fill: color-mix(in srgb, var(--tint) 35%, #5d4630) }
.wilted .shape { transform: translateY(2px) scale(.95, .68) skewX(-14deg) }
.wilted .shine { display: none }

.shadow { fill: #1d1206; opacity: .28 }
.body { fill: var(--fill); stroke: var(--edge); stroke-width: .7; stroke-linejoin: round }
.shade { fill: var(--edge); opacity: .4 }
.shine { fill: white; opacity: .7 }
.line { fill: none; stroke: var(--edge); stroke-width: .5; stroke-linecap: round; opacity: .7 }
.stalk { fill: #3a3018 }
.pollen { fill: #7b4a16; stroke: #f3d58a; stroke-width: .8; stroke-dasharray: .8 .8 }
.crimp { fill: none; stroke: var(--edge); stroke-width: 2.4; stroke-dasharray: 1.7 .93 }
.quill { fill: none; stroke: #f4ead2; stroke-width: .9; stroke-linecap: round }

.thumbnail { width: 1.7rem; height: 1.7rem; flex: none }
