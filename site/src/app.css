.app { display: grid; grid-template-rows: auto minmax(0, 1fr); height: 100dvh }
main { display: grid; grid-template-columns: minmax(0, 1fr) clamp(27rem, 39vw, 42rem) }
.stage { display: grid; grid-template: minmax(0, 1fr) auto / minmax(0, 1fr); min-height: 0 }
.findings { overflow-y: auto; border-left: 1px solid var(--border); background: var(--card) }
