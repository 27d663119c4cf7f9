.park { fill: var(--park) }
.water { fill: var(--water) }
.river { fill: none; stroke: var(--water); stroke-width: 20; stroke-linecap: round }
.place { fill: var(--water-ink); font: italic 17px Georgia, serif; letter-spacing: 0.2em; text-anchor: middle }
path.scale { fill: none; stroke: var(--muted-foreground) }
text.scale { fill: var(--muted-foreground); font-size: 12px }
