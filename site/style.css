@import "stet/look";

@palette { color: #e2b457; gray: warm }

:root {
  --font-heading: "Iowan Old Style", "Palatino Linotype", Palatino, Georgia, serif;
  --radius: 10px;
  --forest: #141d16;
  --card-green: #202c21;
  --cream: #f4ead2;
  --faded: #c5c3a8;
  --gold: #e9c06a;
}

html, body, .page { background: var(--forest); color: var(--cream) }

.tint-blue { --tint: #2f7bf5 }
.tint-white { --tint: #faf6ec }
.tint-red { --tint: #d92f35 }
.tint-yellow { --tint: #ffcd1f }
.tint-green { --tint: #2fb673 }

/* The picture is as large as the window's height allows, and the side column has the rest. */
.page {
  --picture-width: clamp(36rem, (100dvh - 10.75rem) * 4 / 3, 70rem);
  display: grid;
  grid-template-columns: minmax(0, var(--picture-width)) clamp(22rem, 32vw, 27rem);
  justify-content: center;
  align-items: start;
  gap: .5rem 1.5rem;
  padding: .75rem 1.25rem 1rem;
}

.page > header { grid-column: 1 / -1; display: flex; align-items: center; gap: .25rem 1rem; flex-wrap: wrap }
h1, h2, h3 { font-family: var(--font-heading); font-weight: 600 }
h1 { font-size: 1.75rem; margin: 0 auto 0 0 }
h1 em { color: var(--gold) }
.day { margin: 0; font: 1.2rem var(--font-heading) }

:where(aside) h2 { font-size: 1.25rem; margin: 0 }

aside { display: grid; gap: .75rem; font-size: .92rem }
aside > section { padding: .8rem 1rem; border-radius: 14px; background: var(--card-green) }

.clearing [role="tablist"] { margin-bottom: .5rem }
.clearing [role="tabpanel"] { margin: 0; padding: 0 }

.scene { display: block; width: 100%; height: auto; border-radius: 14px; user-select: none; -webkit-user-select: none }

.scene .label {
  font: italic 21px var(--font-heading);
  text-anchor: middle;
  fill: var(--cream);
  stroke: #1c2012;
  stroke-width: 4;
  stroke-linejoin: round;
  paint-order: stroke;
}

/* Every tab is as tall as the picture, so the button under it stays where it is. */
@media (width > 56rem) {
  .clearing [role="tabpanel"] { aspect-ratio: 4 / 3; overflow: auto }
}

@media (max-width: 56rem) {
  .page { grid-template-columns: minmax(0, 44rem); padding: .5rem; gap: .75rem }
  .page > header { gap: .25rem }
  h1 { font-size: 1.2rem }
  .day { font-size: .95rem }
  .scene .label { font-size: 27px }
}
