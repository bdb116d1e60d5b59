.frame { position: relative }
.sunlight { filter: blur(60px); opacity: .75 }
.twigs { fill: none; stroke-linecap: round }
.halo { fill: #fff6c9; filter: blur(1.6px); opacity: .75 }

.caption {
  position: absolute;
  inset: auto 12% .6rem;
  display: grid;
  margin: 0;
  padding: .35rem .8rem;
  border-radius: 10px;
  font: italic 1.02rem/1.3 var(--font-heading);
  text-align: center;
  background: #141d16d9;
}

@media (max-width: 56rem) {
  .caption { position: static; background: none }
}
