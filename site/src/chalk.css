.chalk-wedge, .chalk-heap {
  fill: var(--tint);
  fill-opacity: .13;
  stroke: var(--tint);
  stroke-width: 3;
  stroke-opacity: .8;
  stroke-dasharray: 22 5 9 4;
  stroke-linejoin: round;
}

.chalk-ring { fill: none; stroke: var(--cream); stroke-width: 1.5; stroke-dasharray: 6 4; opacity: .5 }
