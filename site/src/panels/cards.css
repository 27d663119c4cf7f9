.outcomes { display: grid; grid-template-columns: repeat(auto-fit, minmax(12.5rem, 1fr)); gap: 12px 20px }
.outcomes section { display: grid; align-content: start; gap: 2px }
.outcomes h3 { margin-bottom: 4px }
.outcomes .note { padding: 4px 8px }

.outcome { display: flex; justify-content: space-between; padding: 4px 8px; border-radius: 6px }
.outcome b { font-variant-numeric: tabular-nums; font-weight: 600 }
.outcome:hover:enabled, .ride:hover { background: var(--muted) }
.outcome[aria-pressed="true"]:enabled { background: var(--inferred); color: var(--card) }

.diary { display: grid; gap: 6px; padding-top: 12px; border-top: 1px solid var(--border) }
header { display: flex; align-items: center; gap: 4px }
header h3 { flex: 1; overflow-wrap: anywhere }

ol { display: grid; gap: 2px; margin: 0; padding: 0; list-style: none }
li { margin: 0 }

.ride { display: grid; grid-template-columns: 100%; gap: 2px; width: 100%; padding: 7px 10px; border-radius: 8px; text-align: start; white-space: normal }
.ride[aria-pressed="true"] { background: color-mix(in srgb, var(--line) 12%, transparent) }
.ends { display: flex; flex-wrap: wrap; align-items: center; gap: 0 7px; font-weight: 600 }
time { width: 2.5rem; font-variant-numeric: tabular-nums; font-weight: 400 }
.why, .truth { padding-left: calc(2.5rem + 7px); overflow-wrap: anywhere }
.truth { font-style: italic }
.lost { padding: 0 7px; border: 1px dashed var(--unknown); border-radius: 5px; background: var(--unknown-soft) }
