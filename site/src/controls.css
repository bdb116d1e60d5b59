.controls { display: flex; align-items: center; gap: .5rem; min-height: 3rem; margin-top: .5rem }
.hint { flex: 1; margin: 0; line-height: 1.3; color: var(--faded) }

.buttons { display: flex; align-self: start; gap: .5rem; outline: none }
.berth { display: grid; outline: none }

/* An empty berth keeps its width, so that the button before it never takes its place. */
button + .berth, .berth:has(button) { width: 6.25rem }
.buttons button { height: auto; min-height: 2.75rem; padding-block: 0; line-height: 1.15; white-space: normal }

@media (max-width: 62rem) {
  .controls { flex-wrap: wrap }
  .hint { flex-basis: 100%; min-height: 2.6em }
  .buttons { flex: 1; display: grid; grid-template-columns: repeat(3, minmax(0, 1fr)) }
  .buttons .berth { grid-column: 2; width: auto }
  .buttons button { padding-inline: .5rem }
}
