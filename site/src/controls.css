.controls { display: flex; align-items: center; gap: .5rem; min-height: 3rem; margin-top: .5rem }
.hint { flex: 1; margin: 0; line-height: 1.3; color: var(--faded) }

.buttons { display: flex; gap: .5rem; outline: none }

@media (max-width: 56rem) {
  .controls { flex-wrap: wrap }
  .hint { flex-basis: 100%; min-height: 2.6em }
  .buttons { flex: 1; display: grid; grid-template-columns: 1fr 1fr }
  .primary { grid-column: 2 }
}
