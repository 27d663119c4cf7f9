.link, .end { pointer-events: none }
.link { fill: none; stroke: var(--foreground); stroke-dasharray: 1 6; stroke-linecap: round; stroke-opacity: 0.45; stroke-width: 2 }
.link.focused { stroke-dasharray: 1 11; stroke-opacity: 1; stroke-width: 6 }
.end { fill: var(--ending); fill-opacity: 0.5; stroke: var(--ending) }
