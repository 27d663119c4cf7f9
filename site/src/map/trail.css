.walkable, .ride, .stroll, .pins { pointer-events: none }
.walkable { fill: var(--ending); fill-opacity: 0.22; stroke: var(--ending); stroke-width: 1.5; transition: r 0.2s }

.ride { fill: none; stroke: var(--line); stroke-linecap: round; stroke-linejoin: round; stroke-width: 4 }
.focused .ride { stroke-width: 10 }
.ride.lost { stroke-dasharray: 9 7; stroke-linecap: butt }
.stroll { stroke: var(--foreground); stroke-dasharray: 1 7; stroke-linecap: round; stroke-width: 3.5 }

.pin circle { fill: var(--line); stroke: var(--card); stroke-width: 2 }
.pin text { fill: var(--on-line); font-size: 12px; font-weight: 700; text-anchor: middle }
