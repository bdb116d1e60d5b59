.diary { display: grid; gap: .5rem; font-size: .92rem }
section { padding: .75rem 1rem; border-radius: 14px; background: var(--card-green) }
h3 { margin: 0 0 .25rem; font-size: 1.15rem }
p { margin: 0; color: var(--faded) }

.heap { display: flex; flex-wrap: wrap; gap: .15rem 1rem; margin: .25rem 0 0; padding: 0; list-style: none }
.heap li { display: flex; align-items: center; gap: .3rem; margin: 0 }
.entry { display: grid; grid-template-columns: 1fr 14rem; gap: .5rem 1rem }
.entry :global(.wish-outcome) { margin-top: .45rem }

@media (max-width: 56rem) {
  .entry { grid-template-columns: 1fr }
}
