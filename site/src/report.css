.report { display: grid; gap: .45rem; align-content: start; min-height: 11rem }
p { margin: 0; line-height: 1.4 }
.aside { color: var(--faded); font-style: italic }

.corrections { display: grid; gap: .3rem; margin: 0; padding: 0; list-style: none; counter-reset: move }
.corrections:empty { display: none }
.corrections li { display: flex; align-items: center; gap: .5rem; margin: 0; line-height: 1.25 }

.corrections li::before {
  counter-increment: move;
  content: counter(move);
  flex: none;
  width: 1.25rem;
  border-radius: 50%;
  font: 700 .8rem/1.25rem var(--font-sans);
  text-align: center;
  background: var(--cream);
  color: var(--forest);
}
