.crowded { display: grid; grid-template-columns: minmax(0, 1fr); gap: 8px }
header { display: flex; flex-wrap: wrap; align-items: center; justify-content: space-between }
.counts { display: grid; margin: 0; padding: 8px 12px; border-radius: 8px; background: var(--muted) }
.rest { justify-self: start }

.crowded :global(td), .crowded :global(th) { height: 32px; padding: 2px 6px; line-height: 1.25 }
.crowded :global(td) { min-width: 0 }
.crowded :global(th) { white-space: normal }
.list-of-buses :global(th:nth-child(n + 3)) { width: 0 }

.bus-name, .highest { display: flex; align-items: center; gap: 6px; text-align: start; white-space: normal }
.highest small { color: var(--muted-foreground); font-size: 0.8125rem }
.riders { display: inline-block; flex: none; min-width: 1.75rem; padding: 1px 4px; border-radius: 4px; background: var(--crowding); color: var(--on-crowding); font-variant-numeric: tabular-nums; font-weight: 600; text-align: center }

.crowded .run { padding: 2px 14px 8px; white-space: normal }
.run :global(td) { height: 25px }
.run :global(th:nth-child(n + 3)) { width: auto }
.run .note { margin-top: 4px }

@media (width < 30rem) {
  .crowded :global(td), .crowded :global(th) { padding-inline: 3px; font-size: 0.8125rem }
  .crowded .run { padding-inline: 0 }
  .highest small { font-size: 0.75rem }
}

@media (width < 22rem) {
  .crowded :global(td), .crowded :global(th) { padding-inline: 2px; font-size: 0.75rem }
  .highest { flex-wrap: wrap; gap: 0 6px }
}
