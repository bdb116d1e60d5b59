.track, .move-number { animation: reveal 1.2s ease-out }
.ghost-item { opacity: .3 }
.dots { fill: none; stroke: var(--cream); stroke-width: 3.5; stroke-dasharray: 1 9; stroke-linecap: round }
.arrow, circle { fill: var(--cream) }
text { font: 700 16px var(--font-sans); text-anchor: middle; fill: var(--forest) }

@keyframes reveal { from { opacity: 0 } }
