.flows { display: grid; grid-template-columns: repeat(auto-fit, minmax(12.5rem, 1fr)); gap: 16px 20px }
section { display: grid; align-content: start; gap: 6px }

ol { display: grid; gap: 2px; margin: 0; padding: 0; list-style: none }
li { position: relative; display: flex; align-items: center; justify-content: space-between; height: 24px; margin: 0; padding: 0 6px }
b { position: relative; font-variant-numeric: tabular-nums; font-weight: 600 }

.name { position: relative; display: flex; align-items: center; gap: 2px; white-space: nowrap }
.arrow { color: var(--muted-foreground) }
.at { margin-left: 5px }

.fill { position: absolute; inset: 0 auto 0 0; border-radius: 4px; background: var(--secondary); transition: width 0.3s }
.ending .fill { background: color-mix(in srgb, var(--ending) 32%, transparent) }
.doubted .fill { background: var(--hatching); opacity: 0.45 }
.rest, .rest button { color: var(--muted-foreground) }
.rest b { font-weight: 400 }
