.key {
  position: absolute;
  right: 124px;
  bottom: 12px;
  display: flex;
  gap: 0 14px;
  padding: 3px 9px;
  border-radius: 6px;
  background: color-mix(in srgb, var(--land) 85%, transparent);
  font-size: 0.75rem;
  pointer-events: none;
}

span { display: flex; align-items: center; gap: 6px }
.ending { width: 12px; height: 12px; border: 1px solid var(--ending); border-radius: 50%; background: color-mix(in srgb, var(--ending) 35%, transparent) }
.riders { width: 20px; height: 7px; background: currentColor; clip-path: polygon(0 35%, 100% 0, 100% 100%, 0 65%) }
.wanted { width: 20px; border-top: 4px dotted var(--foreground) }

@media (width < 60rem) {
  .key { position: static; flex-wrap: wrap; padding: 5px 14px }
}
