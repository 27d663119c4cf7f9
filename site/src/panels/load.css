.load { display: grid; gap: 4px }
header { display: flex; flex-wrap: wrap; align-items: center; justify-content: space-between; min-height: 26px }

.choices { display: flex }
.choices button { display: flex; padding: 3px; border-radius: 50%; opacity: 0.4 }
.choices button:hover, .choices button[aria-pressed="true"] { opacity: 1 }

.directions { display: grid; grid-template-columns: 5.5em repeat(2, minmax(0, 1fr)) 5.5em; align-items: end; gap: 0 8px; font-size: 0.75rem; white-space: nowrap }
.directions span { color: var(--muted-foreground); line-height: 1.2; white-space: normal }
.directions span:last-child { text-align: end }
.directions b:first-of-type { padding-right: calc(var(--names) / 2 - 4px); text-align: end }
.directions b:last-of-type { padding-left: calc(var(--names) / 2 - 4px) }

.load { --names: 6.75rem }
ol { display: grid; gap: 2px; margin: 0; padding: 0; list-style: none }
li { display: grid; grid-template-columns: 1fr var(--names) 1fr; height: 19px; margin: 0; font-size: 0.8125rem; line-height: 19px }
.stop-name { text-align: center; white-space: nowrap }
.selected .stop-name { font-weight: 700 }

.inbound, .outbound, .bars { display: flex }
.outbound, .outbound .bars { flex-direction: row-reverse }
.bars { flex: 1; padding: 2px 0 }
.bars i { transition: width 0.3s }
.from-here, .others { background: var(--line) }
/* Estimated riders are hatched, since their exits are unknown, but in the line's own color. */
.estimated { background: repeating-linear-gradient(45deg, var(--line) 0 2.5px, color-mix(in srgb, var(--line) 30%, transparent) 2.5px 5px) }
.from-stop .others { opacity: 0.35 }

.aboard { flex: none; min-width: 2.75rem; padding: 0 5px; font-variant-numeric: tabular-nums; text-align: end }
.peak { flex: none; min-width: 1.75rem; border-radius: 4px; font-size: 0.75rem; font-weight: 600; text-align: center }
.peak, .swatch[class*="crowding-"] { background: var(--crowding); color: var(--on-crowding) }

.legend { display: flex; flex-wrap: wrap; gap: 0 12px; margin-top: 4px; font-size: 0.75rem }
.fullest { color: var(--foreground) }

@media (width < 30rem) {
  .load { --names: 6rem }
  li { font-size: 0.75rem }
  .aboard { min-width: 2.5rem; padding: 0 3px }
  .directions { grid-template-columns: 1fr 1fr }
  .directions span { order: 1 }
}
