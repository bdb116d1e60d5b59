.young-males { display: grid; gap: .5rem; min-height: 100% }

article {
  display: grid;
  grid-template-columns: 11.5rem 1fr 1fr;
  gap: .25rem .75rem;
  align-items: center;
  padding: .5rem 1rem;
  border-radius: 14px;
  background: var(--card-green);
}

.about svg { width: 4.5rem }
h3 { margin: 0; font-size: 1.25rem }
p { margin: 0; font-size: .88rem; line-height: 1.35; color: var(--faded) }
.unseen { font: italic 1rem var(--font-heading); text-align: center }

@media (max-width: 56rem) {
  article { grid-template-columns: 1fr 1fr }
  .about { grid-column: 1 / -1 }
  .about svg { float: left; margin-right: .75rem }
}
