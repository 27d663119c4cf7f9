.hours { display: flex; flex: 1; min-width: 0 }

button {
  display: grid;
  flex: 1;
  grid-template-columns: 100%;
  gap: 2px;
  min-width: 0;
  padding: 4px 2px 2px;
  border-radius: 6px;
  color: var(--muted-foreground);
  font-size: 0.75rem;
  text-align: center;
}

button:hover { background: var(--secondary) }
button[aria-pressed="true"] { background: var(--accent); color: var(--foreground); font-weight: 700 }

.column { display: flex; flex-direction: column; justify-content: end; height: 64px; border-bottom: 1px solid var(--border) }
.column span { transition: height 0.3s, opacity 0.2s }
.narrowed button[aria-pressed="false"] .column span { opacity: 0.35 }
