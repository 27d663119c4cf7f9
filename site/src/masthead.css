header {
  display: flex;
  align-items: center;
  justify-content: space-between;
  gap: 6px 20px;
  padding: 9px 14px;
  border-bottom: 1px solid var(--border);
  background: var(--card);
}

.title { display: flex; align-items: center; gap: 12px; min-width: 0 }

.mark {
  display: grid;
  flex: none;
  place-items: center;
  width: 38px;
  height: 38px;
  border-radius: 10px;
  background: var(--bus-yellow);
  color: #1c1a14;
  font-size: 20px;
}

hgroup { display: block }
h1 { margin: 0; font-size: 1.25rem; line-height: 1.2 }
hgroup p { margin: 0; color: var(--muted-foreground); font-size: 0.8125rem }

.actions { display: flex; flex: none; align-items: center; gap: 2px }
.source { display: block; max-width: 12rem; margin-right: 8px; overflow: hidden; text-overflow: ellipsis }

/* The buttons keep their words for screen readers when there's only room for their icons. */
@media (width < 76rem) {
  .actions :global(button > span) { position: absolute; width: 1px; height: 1px; overflow: hidden; clip-path: inset(50%) }
}

@media (width < 40rem) {
  header { flex-wrap: wrap }
  .actions { width: 100% }
  .source { flex: 0 1 auto; margin-right: auto }
}
