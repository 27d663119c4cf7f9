.map { position: relative; display: flex; flex-direction: column; min-height: 0; background: var(--land) }
.frame { position: relative; flex: 1; min-height: 0; user-select: none }
.frame svg { overflow: visible }

/* The page is scrolled to a stop that the keyboard reaches, so the map can't still be on its way. */
.frame:has(:global(.stop):focus-visible) :global(.zoomable-picture) { transition: none }

.lines { display: flex; flex-wrap: wrap; gap: 6px; padding: 10px 14px 4px }

.lines button {
  flex: none;
  gap: 6px;
  min-height: 30px;
  padding: 0 11px 0 4px;
  border-radius: 15px;
  font-size: 0.8125rem;
}

.lines button[aria-pressed="true"] { background: var(--line); border-color: var(--line); color: var(--on-line) }

@media (width < 60rem) {
  .frame { flex: none; aspect-ratio: 1020 / 780 }
}
