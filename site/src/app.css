.app { display: grid; grid-template: auto minmax(0, 1fr) / minmax(0, 1fr); height: 100dvh }
main { display: grid; grid-template-columns: minmax(0, 1fr) clamp(29rem, 40vw, 42rem) }
.stage { display: grid; grid-template: minmax(0, 1fr) auto / minmax(0, 1fr); min-height: 0 }

.findings {
  display: grid;
  grid-template-columns: minmax(0, 1fr);
  grid-auto-rows: max-content;
  gap: 10px;
  padding: 12px 20px 20px;
  overflow-y: auto;
  border-left: 1px solid var(--border);
  background: var(--card);
}
