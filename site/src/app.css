/* A very short window scrolls, since it would leave no room for the map above its legend. */
.app { display: grid; grid-template: auto minmax(0, 1fr) / minmax(0, 1fr); height: 100dvh; min-height: 24rem }
main { display: grid; grid-template-columns: minmax(0, 1fr) clamp(29rem, 40vw, 42rem) }
.stage { display: grid; grid-template: minmax(0, 1fr) auto / minmax(0, 1fr); min-height: 0 }

.findings {
  display: grid;
  grid-template-columns: minmax(0, 1fr);
  grid-auto-rows: max-content;
  gap: 10px;
  padding: 12px 20px 20px;
  overflow-y: auto;
  border-left: 1px solid var(--border);
  background: var(--card);
}

.app.dropping { outline: 4px dashed var(--bus-yellow); outline-offset: -4px }
.app.dropping main { opacity: 0.5 }

/* On a narrow screen the findings go under the map, and the page scrolls as a whole. */
@media (width < 60rem) {
  .app { display: block; height: auto }
  main, .stage { display: block }
  .findings { padding-inline: 14px; overflow: visible; border-left: 0; border-top: 1px solid var(--border) }
}
