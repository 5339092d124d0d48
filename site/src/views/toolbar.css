.toolbar {
  display: flex;
  flex: none;
  flex-wrap: wrap;
  align-items: center;
  gap: 4px 6px;
  min-height: 42px;
  padding: 5px 16px;
  border-bottom: 1px solid var(--border);
  outline: none;
}
.total { margin: 0 6px 0 0; color: var(--muted-foreground) }
.total b { color: var(--foreground); font-size: .9375rem }

.chosen {
  display: flex;
  align-items: center;
  gap: 4px;
  max-width: 100%;
  padding: 2px 6px 2px 9px;
  border-radius: 12px;
  background: var(--chosen);
  color: var(--ink);
}
.chosen span { max-width: 18rem; overflow: hidden; text-overflow: ellipsis; white-space: nowrap }
.chosen :global(svg) { flex: none; width: 13px; height: 13px }

.typed { display: flex; flex: 1 1 22rem; gap: 6px; min-width: 0; max-width: 37rem; margin-inline-start: auto }
.typed button { flex: none }
.match { flex: 1; min-width: 0 }
.match input { background-image: none; text-overflow: ellipsis }
