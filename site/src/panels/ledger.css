.ledger { container-type: inline-size; display: flex; flex-wrap: wrap; align-items: center; justify-content: space-between; gap: 7px 12px }
p { margin: 0 }

.sum { display: flex; align-items: baseline; gap: 10px }
.term { display: grid }
.term b { font-size: 1.5rem; font-variant-numeric: tabular-nums; letter-spacing: -0.02em; line-height: 1.15 }
.term small { color: var(--muted-foreground); white-space: nowrap }
.sign { color: var(--muted-foreground); font-size: 1.25rem }

.walk { flex: 0 1 8.75rem; gap: 2px; font-size: 0.8125rem; font-weight: 400; white-space: nowrap }
.walk input { width: 100% }

.bar { display: flex; width: 100%; height: 10px; overflow: hidden; border-radius: 5px; background: var(--muted) }
.bar span { transition: width 0.3s }
.score { width: 100%; color: var(--muted-foreground); font-size: 0.8125rem }
.score b, .left-out b { color: var(--foreground) }
.left-out { width: 100%; overflow-wrap: anywhere }

/* The slider's place doesn't depend on the figures, or it would jump while it's being dragged. */
@container (width < 31.5rem) {
  .walk { display: flex; flex: 1 0 100%; order: 1; align-items: center; gap: 12px }
  .walk span { flex: 0 0 8.25rem }
  .score, .left-out { order: 2 }
}

/* On a phone, each share goes under its word. The sum itself only wraps if its figures can't fit. */
@container (width < 24rem) {
  .sum { flex-wrap: wrap; gap: 0 6px }
  .term b { font-size: 1.25rem }
  .term small { font-size: 0.8125rem }
  .term small span { display: block }
}
