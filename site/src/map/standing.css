path { fill: none; pointer-events: none; stroke: var(--line); stroke-linecap: round; stroke-linejoin: round }
.route { stroke-width: 5 }
.edge { stroke-width: 20 }
.mark { stroke: var(--crowding); stroke-width: 14 }
