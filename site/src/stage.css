.stage { touch-action: pinch-zoom }
.actors { pointer-events: none }

/* A finger on the stage can't scroll the page, so the stage mustn't fill the screen. */
@media (any-pointer: coarse) {
  .stage { max-width: calc((100svh - 4rem) * 4 / 3); margin-inline: auto }
}

.place { outline: none }
.open .place.filled { cursor: grab }
.holding .place { cursor: pointer }
.hollow { fill: #2c1c0a; opacity: .3; transition: r .15s }
.filled .hollow { opacity: 0 }
.holding .hollow { r: 11px }
.ring { fill: transparent; stroke: transparent; stroke-width: 3; transition: fill .12s, stroke .12s }
.place.target .ring, .place[aria-pressed="true"] .ring { fill: #fff3; stroke: var(--gold) }
.place:focus-visible .ring { stroke: white; stroke-dasharray: 7 5 }

@media (hover: hover) {
  .open .place.filled:hover .ring, .holding .place:hover .ring { fill: #fff3 }
}

.piece { transition: transform .22s ease-out }
.piece > g { transition: translate .15s; animation: appear .4s ease-out }
.piece.held > g { translate: 0 -3px }
.piece.dragged { transition: none; visibility: hidden }

.piece.discarded > g { opacity: .85 }
.wilt-mark { fill: none; stroke: #3a2410; stroke-width: 1; stroke-dasharray: 2 2 }
.holding .tracks { opacity: .3 }

.darkness { fill: #081038; opacity: 0; transition: opacity .8s }
.night .darkness { opacity: .66 }
.owner, .night .piece { transition: transform .7s ease-in-out }
.facing { transition: scale .2s }
.facing.right { scale: -1 1 }
.moonlight { fill: #c4d2ff; filter: blur(26px); translate: 40px 24px; opacity: 0; transition: opacity .8s, translate .2s }
.owner:has(.right) .moonlight { translate: -40px 24px }
.night .moonlight { opacity: .38 }
.firefly { fill: #f3ff9c; opacity: 0; animation: glimmer 2.6s infinite }

@keyframes glimmer { 50% { opacity: 1 } to { translate: 14px -18px } }
@keyframes appear { from { scale: 0 } }

@media (prefers-reduced-motion: reduce) {
  .stage .piece, .stage .piece > g, .owner, .firefly { transition: none; animation: none }
}
