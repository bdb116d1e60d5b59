figure { margin: 0 }
svg { display: block; width: 100% }
figcaption { margin: .15rem 0 0; font: italic .9rem var(--font-heading); text-align: center; color: var(--faded) }
.mat { fill: #9b7c50; stroke: #9b7c50; stroke-width: 26; stroke-linejoin: round }
.avenue { fill: none; stroke: #d0b27c; stroke-width: 9; stroke-linecap: round }
