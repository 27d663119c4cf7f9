.links { display: grid; grid-template-columns: minmax(0, 1fr); gap: 8px }

.focus {
  display: grid;
  margin: 0;
  padding: 8px 12px;
  border-radius: 8px;
  background: color-mix(in srgb, var(--ending) 22%, transparent);
}

.focus b { font-size: 1rem }
.lines { display: flex; gap: 3px }
.links :global(td), .links :global(th) { height: 32px; padding: 2px 6px; line-height: 1.25 }
.links :global(th:nth-child(2)) { width: 100% }

/* A phone keeps the figures, and leaves the usual way to the map. */
@media (width < 32rem) {
  .links :global(.way), .links :global(th:nth-child(3)) { display: none }
  .links :global(td), .links :global(th) { min-width: 0; padding-inline: 3px; font-size: 0.8125rem }
}
