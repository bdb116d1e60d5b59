.stage { touch-action: pinch-zoom }
.actors { pointer-events: none }

.place { outline: none }
.place.filled { cursor: grab }
.holding .place { cursor: pointer }
.hollow { fill: #2c1c0a; opacity: .3; transition: r .15s }
.filled .hollow { opacity: 0 }
.holding .hollow { r: 11px }
.ring { fill: transparent; stroke: transparent; stroke-width: 3; transition: fill .12s, stroke .12s }
.place.target .ring, .place[aria-pressed="true"] .ring { fill: #fff3; stroke: var(--gold) }
.place:focus-visible .ring { stroke: white; stroke-dasharray: 7 5 }

@media (hover: hover) {
  .place.filled:hover .ring, .holding .place:hover .ring { fill: #fff3 }
}

.piece { transition: transform .22s ease-out }
.piece > g { transition: translate .15s; animation: appear .4s ease-out }
.piece.held > g { translate: 0 -3px }
.piece.dragged { transition: none; visibility: hidden }

@keyframes appear { from { scale: 0 } }

@media (prefers-reduced-motion: reduce) {
  .stage .piece, .stage .piece > g { transition: none; animation: none }
}
