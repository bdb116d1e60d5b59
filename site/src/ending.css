.outcome { display: grid; gap: .4rem; justify-items: start }
.outcome.won { outline: 1.5px solid var(--gold) }
.won h2 { color: var(--gold) }
h2 { font-size: 1.6rem }
p { margin: 0; line-height: 1.35 }
