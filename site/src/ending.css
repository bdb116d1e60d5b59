.outcome { display: grid; gap: .4rem; justify-items: start }
.outcome.won { outline: 1.5px solid var(--gold) }
.won h2 { color: var(--gold) }
h2 { font-size: 1.6rem }
p { margin: 0; line-height: 1.35 }

.heart { fill: #ff7fa5; stroke: #8c2748; stroke-width: 1.5; animation: rise 3s ease-out infinite }

@keyframes rise { from { opacity: 0 } 20%, 70% { opacity: 1 } to { opacity: 0; translate: 0 -56px } }

@media (prefers-reduced-motion: reduce) {
  .heart { animation: none }
}
