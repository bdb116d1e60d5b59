.edging { fill: none; stroke: var(--forest); stroke-width: 9 }
.band { fill: none; stroke: var(--tint); stroke-width: 5 }
.heart { fill: var(--tint); stroke: var(--forest); stroke-width: 3.5; stroke-linejoin: round; paint-order: stroke }
.wish-mark { filter: drop-shadow(0 0 3px var(--cream)) }
.wish-icon { width: 1.7rem; height: 1.7rem; flex: none }
