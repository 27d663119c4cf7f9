/* This has a row of its own under the map, so that it can't cover any of it. */
.key { display: flex; flex-wrap: wrap; gap: 0 14px; padding: 5px 14px; font-size: 0.75rem }

span { display: flex; align-items: center; gap: 6px }
.ending { width: 12px; height: 12px; border: 1px solid var(--ending); border-radius: 50%; background: color-mix(in srgb, var(--ending) 35%, transparent) }
.riders { width: 20px; height: 7px; background: currentColor; clip-path: polygon(0 35%, 100% 0, 100% 100%, 0 65%) }
.wanted { width: 20px; border-top: 4px dotted var(--foreground) }
.band { width: 20px; height: 10px; border: 1px solid currentColor; border-radius: 5px; background: var(--crowding) }
