.measure { display: flex; align-items: center; justify-content: space-between; gap: 12px; font-size: 0.8125rem; line-height: 1.25 }
small { color: var(--muted-foreground); font-size: inherit }
.segmented { flex: none }
