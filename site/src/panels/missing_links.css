.links { display: grid; grid-template-columns: minmax(0, 1fr); gap: 8px }

.focus {
  display: grid;
  margin: 0;
  padding: 8px 12px;
  border-radius: 8px;
  background: color-mix(in srgb, var(--ending) 22%, transparent);
}

.focus b { font-size: 1rem }
.lines { display: flex; gap: 3px }
.links :global(td), .links :global(th) { height: 32px; padding-block: 0 }
