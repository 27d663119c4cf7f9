.line, .stop { cursor: pointer; transition: opacity 0.25s }

.line path { fill: none; stroke: var(--line); stroke-linecap: round; stroke-linejoin: round }
.line .reach { stroke-width: 20; stroke-opacity: 0 }
.line:hover .reach { stroke-opacity: 0.16 }
.line .track { stroke-width: 2.5; stroke-opacity: 0.3 }
.line .traffic { transition: stroke-width 0.3s }
.line.aside { opacity: 0.35 }

.stop { outline: none }
.stop .reach { fill: var(--foreground); fill-opacity: 0 }
.stop:hover .reach { fill-opacity: 0.12 }
.stop:focus-visible .reach { stroke: var(--ring); stroke-width: 2.5 }
.stop .dot { fill: var(--card); stroke: var(--foreground); stroke-width: 1.8 }
.stop.interchange .dot { stroke-width: 2.6 }

.stop text {
  fill: var(--foreground);
  font-size: 13px;
  paint-order: stroke;
  stroke: var(--land);
  stroke-linejoin: round;
  stroke-opacity: 0.85;
  stroke-width: 3.5;
}

.stop.interchange text { font-weight: 600 }
.stop.aside { opacity: 0.5 }
.stop[aria-pressed="true"] .dot { r: 9px; fill: var(--foreground); stroke: var(--card); stroke-width: 3 }
.stop[aria-pressed="true"] text { font-size: 15px; font-weight: 700 }

/* A phone has no room for every name until the map is zoomed, so it shows a few, and larger. */
@media (width < 40rem) {
  :global(svg:not(.zoomed)) .stop text { font-size: 21px; stroke-width: 6 }
  :global(svg:not(.zoomed)) .stop:not(.landmark, [aria-pressed="true"]) text { display: none }
}
