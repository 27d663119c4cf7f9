header { display: flex; flex-wrap: wrap; align-items: center; justify-content: space-between; gap: 6px 12px; min-height: 44px; outline: none }
hgroup { display: block }
h2 { margin: 0; font-size: 1.125rem; line-height: 1.3 }
hgroup p { margin: 0; color: var(--muted-foreground); font-size: 0.8125rem }

/* Find a stop goes underneath only if the widest pick leaves no room for it. */
.picks { display: flex; flex: 1; flex-wrap: wrap; gap: 6px }

.pick {
  display: inline-flex;
  align-items: center;
  gap: 6px;
  padding: 3px 4px 3px 11px;
  border-radius: 16px;
  background: var(--secondary);
  font-weight: 600;
  white-space: nowrap;
}

.pick button { display: grid; place-items: center; width: 26px; height: 26px; border-radius: 50% }
.pick button:hover { background: var(--accent) }

.finder { flex: 0 0 7.5rem }
.finder :global(input) { width: 100% }
.option { display: flex; flex: 1; align-items: center; gap: 3px; min-width: 12rem }
.option > :first-child { flex: 1 }
