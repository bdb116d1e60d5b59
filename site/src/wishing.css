.wish { display: grid; gap: .3rem; padding-top: .45rem; border-top: 1px solid #ffffff26 }
h3 { display: flex; align-items: center; gap: .3rem; margin: 0; font-size: 1.05rem; color: var(--gold) }
p { margin: 0; line-height: 1.35 }
strong { color: var(--gold) }
