.heart { fill: #ff7fa5; stroke: #8c2748; stroke-width: 1.5; animation: rise 3s ease-out infinite }

@keyframes rise { from { opacity: 0 } 20%, 70% { opacity: 1 } to { opacity: 0; translate: 0 -56px } }

@media (prefers-reduced-motion: reduce) {
  .heart { animation: none }
}
