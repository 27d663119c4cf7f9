.buses, .clock { pointer-events: none }
.bus circle { fill: var(--crowding); stroke: var(--line); stroke-width: 2.5 }
.bus text { fill: var(--on-crowding); font-size: 11px; font-weight: 700; text-anchor: middle }
.bus.crowding-seated circle { fill: var(--card) }

.clock { position: absolute; top: 4px; right: 16px; display: grid; margin: 0; text-align: end }
time { font-size: 2rem; font-variant-numeric: tabular-nums; font-weight: 700; line-height: 1.1 }
small { justify-self: end; max-width: 9em; color: var(--muted-foreground); font-size: 0.75rem }
