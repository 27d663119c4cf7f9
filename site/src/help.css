.help { width: min(36rem, calc(100vw - 2rem)); max-width: none }
h2 { outline: none }
p, ul, pre { margin: 8px 0 0 }
h3 { margin-top: 14px }

svg { width: 100%; flex: none }
path { fill: none; stroke: var(--line); stroke-linecap: round }
.route { stroke-opacity: 0.3; stroke-width: 3 }
.ride { stroke-width: 7 }
.stroll { stroke: var(--foreground); stroke-dasharray: 1 6; stroke-width: 3 }
.walkable { fill: var(--ending); fill-opacity: 0.22; stroke: var(--ending) }
.stop { fill: var(--card); stroke: var(--foreground); stroke-width: 2 }
text { fill: var(--foreground); font-size: 13px; font-weight: 600 }

@media (width < 25rem) {
  pre { padding-inline: 8px; font-size: 0.6875rem }
}
