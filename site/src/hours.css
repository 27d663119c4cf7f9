.timeline {
  display: flex;
  gap: 12px;
  padding: 6px 14px;
  border-top: 1px solid var(--border);
  background: var(--card);
}

.play { display: grid; flex: none; place-content: center; justify-items: center; gap: 6px; width: 4.75rem; font-size: 0.8125rem }

.disc {
  display: grid;
  place-items: center;
  width: 44px;
  height: 44px;
  border-radius: 50%;
  background: var(--bus-yellow);
  color: #1c1a14;
  font-size: 18px;
  transition: scale 0.15s;
}

.play:hover .disc { scale: 1.08 }

.hours { display: flex; flex: 1; min-width: 0 }

.hours button {
  display: grid;
  flex: 1;
  grid-template-columns: 100%;
  gap: 2px;
  min-width: 0;
  padding: 4px 2px 2px;
  border-radius: 6px;
  color: var(--muted-foreground);
  font-size: 0.75rem;
  text-align: center;
}

.hours button:hover { background: var(--secondary) }
.hours button[aria-pressed="true"] { background: var(--accent); color: var(--foreground); font-weight: 700 }

.column { display: flex; flex-direction: column; justify-content: end; height: 64px; border-bottom: 1px solid var(--border) }
.column span { transition: height 0.3s, opacity 0.2s }
.narrowed button[aria-pressed="false"] .column span { opacity: 0.35 }

@media (width < 40rem) {
  .timeline { flex-direction: column; gap: 2px; padding-inline: 8px }
  .play { display: flex; align-items: center; justify-content: start; width: auto; padding: 2px 6px }
  .disc { width: 34px; height: 34px; font-size: 15px }
  .hours button { padding-inline: 1px; font-size: 0.625rem }
}
