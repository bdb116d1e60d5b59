section.notebook { --ink: #352b1b; --pencil: #675a40; display: grid; gap: .45rem; background: #efe4c6; color: var(--ink) }
p { max-width: none; margin: 0; font-size: .8rem; line-height: 1.3; color: var(--pencil) }
h2, h3 { color: var(--ink) }
h3 { margin: 0; font-size: .95rem }
small { font-size: .75rem; text-align: center; white-space: nowrap; color: var(--pencil) }

.sheet { display: grid; grid-template-columns: 4.8rem repeat(5, 1fr); gap: 2px 3px; align-items: center }
.sheet.sizes { grid-template-columns: 4.8rem repeat(4, 1fr) }
.sheet p { grid-column: 1 / -1 }
.treasures :global(.art) { --tint: #cfa562 }
.name { display: flex; align-items: center; gap: .4rem; font-size: .85rem }
.dot { width: .9rem; height: .9rem; border: 1px solid #0006; border-radius: 50%; background: var(--tint, #b7a67f) }
.dot.small { scale: .5 }
.dot.medium { scale: .75 }

.box {
  position: relative;
  display: flex;
  align-items: center;
  justify-content: center;
  min-height: 1.5rem;
  padding: 0;
  border: 1px solid #c2b28a;
  border-radius: 5px;
  background: #f8f1dc;
  color: var(--ink);
}

.box:enabled:hover:not([aria-pressed="true"]) { background: white }
.box:focus-visible { outline: 2px solid var(--ink) }
.box[aria-pressed="true"] { border-color: var(--ink); background: #ecc873 }
.box[aria-pressed="true"]::after { content: "✓"; position: absolute; right: 4px; font-size: .8rem }
.box:disabled { opacity: 1 }
.box.truth { background: #35573a; color: white }
.box.mistake { background: #eeb9a6 }
.box.mistake[aria-pressed="true"]::after { content: "✗" }
.tally { font-size: .8rem; font-weight: 700; line-height: 1; letter-spacing: 1px }
.forced-only { display: none }

/* A true box is filled with the color of the theme's text, which may be a light one. */
@media (forced-colors: active) {
  .dot { forced-color-adjust: none; border-color: CanvasText }
  .box.truth { forced-color-adjust: none; border-color: CanvasText; background: CanvasText; color: Canvas }
  .box.mistake { border-color: CanvasText; background: Canvas; color: CanvasText }
  .forced-only { display: block }
  .unforced-only { display: none }
}

@media (pointer: coarse) {
  .box { min-height: 2.25rem }
}
