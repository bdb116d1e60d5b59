.halo { fill: #fff6c9; filter: blur(1.6px); opacity: .75 }

.caption {
  display: grid;
  margin: 0;
  padding: .35rem .8rem;
  font: italic 1.02rem/1.3 var(--font-heading);
  text-align: center;
}

/* Here the tab's height is fixed, so the picture shrinks to leave the caption the room it needs. */
@media (width > 56rem) {
  .frame { display: grid; grid-template-rows: minmax(50%, 1fr) auto; height: 100% }
  .frame .scene { justify-self: center; width: auto; height: 100%; aspect-ratio: 4 / 3 }
}
