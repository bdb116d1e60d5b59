.courtship { --wished: #ff9dba; display: grid; grid-template-columns: 1fr 9.5rem; gap: .75rem; align-items: center }
h2 { font-size: 1.1rem }
p { margin: .1rem 0 0; line-height: 1.3; color: var(--faded) }

ol { position: relative; display: flex; gap: 3px; height: 3rem; margin: 0 0 .9rem; padding: 0; list-style: none }
ol::after { content: ""; position: absolute; inset: auto 0 var(--goal); border-top: 1.5px dashed var(--gold) }
li { position: relative; flex: 1; display: flex; align-items: end; margin: 0; border-radius: 3px; background: #ffffff0d }
small { position: absolute; inset: 100% 0 auto; font-size: .68rem; text-align: center; color: var(--faded) }
.bar { flex: 1; min-height: 2px; overflow: hidden; border-radius: 3px; background: #93a865 }
.bar.enough { background: var(--gold) }
.wished { background: var(--wished) }
.share { color: var(--wished) }

@media (forced-colors: active) {
  .bar, .bar.enough { forced-color-adjust: none; background: CanvasText }
  .wished { border-inline: 2px solid CanvasText }
}
