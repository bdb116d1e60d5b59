.satin { --coat: #1b2358; --dark: #10143a; --sheen: #6277e8; --breast: #232d70; --beak: #e9e7b4; --marks: transparent }
.olive { --coat: #74844f; --dark: #6e5a34; --sheen: #a5b67c; --breast: #e6dda6; --beak: #4b4640; --marks: #6a7040 }

.shadow { fill: #1d1206; opacity: .25 }
.legs { fill: none; stroke: #d8cf9f; stroke-width: 2.6; stroke-linecap: round; stroke-linejoin: round }
.coat { fill: var(--coat) }
.dark { fill: var(--dark) }
.breast { fill: var(--breast) }
.sheen { fill: var(--sheen); opacity: .65 }
.scallops { fill: none; stroke: var(--marks); stroke-width: 1.2 }
.quills { fill: none; stroke: var(--sheen); stroke-width: 1.3; stroke-linecap: round; opacity: .6 }
.beak { fill: var(--beak) }
.iris { fill: #b07bff }

.torso { transform-origin: 60px 62px; animation: consider 7s ease-in-out infinite }
.wing { transform-origin: 48px 22px }
.dancing .torso { animation: bow 1.6s ease-in-out infinite }
.dancing .wing { animation: flick 1.6s ease-in-out infinite }

@keyframes consider { 0%, 60%, 90%, 100% { rotate: 0deg } 66%, 84% { rotate: -7deg } }
@keyframes bow { 0%, 100% { rotate: 4deg } 45%, 60% { rotate: -16deg } }
@keyframes flick { 0%, 30%, 100% { rotate: -12deg } 45%, 65% { rotate: -68deg } 55% { rotate: -45deg } }

@media (prefers-reduced-motion: reduce) {
  .bird .torso, .bird .wing { animation: none }
}
