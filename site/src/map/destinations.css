.bubble { fill: var(--ending); fill-opacity: 0.33; stroke: var(--ending); stroke-width: 1; transition: r 0.3s }

.arc {
  animation: reach 0.6s ease-out;
  fill: none;
  pointer-events: none;
  stroke: light-dark(#6b4e00, #ffcf3d);
  stroke-dasharray: 1;
  stroke-linecap: round;
  stroke-opacity: 0.7;
}

@keyframes reach { from { stroke-dashoffset: 1 } }
@media (prefers-reduced-motion: reduce) { .arc { animation: none } }
