.facets { display: grid; gap: 14px; padding: 12px 8px }

h2 {
  grid-column: 1 / -1;
  margin: 0 8px 4px;
  color: var(--muted-foreground);
  font: 700 .6875rem var(--font-sans);
  letter-spacing: .05em;
  text-transform: uppercase;
}
p { margin: 0 8px }
input { width: 100%; background-color: var(--paper) }

/* The button takes no height, so the facets don't move when it appears. */
.own-heading { display: flex; align-items: baseline; justify-content: space-between }
.own-heading button { margin-block: -8px; padding: 4px 8px; font-size: .75rem }

.facet {
  display: flex;
  align-items: center;
  justify-content: space-between;
  gap: 2px;
  width: 100%;
  min-height: var(--facet-height, 24px);
  padding: 0 8px;
  border-radius: 5px;
  white-space: nowrap;
}
.count { color: var(--muted-foreground); font-size: .75rem; font-variant-numeric: tabular-nums }
.facet.none:not([aria-pressed=true]) { opacity: .5 }

/* There's room for five points, so that the slips don't move when the question changes. */
.points { min-height: calc(5 * (var(--facet-height, 24px) + 2px) + 17px) }
.point {
  display: grid;
  grid-template-columns: 1fr 42px 42px;
  align-items: center;
  gap: 3px;
  padding: 1px 0 1px 8px;
}
.point .facet { padding: 0 5px }
.point :global(svg) { display: block; width: 13px; height: 13px; stroke-width: 3 }
.given { color: var(--given) }
.withheld { color: var(--withheld) }

.pairs { display: grid; grid-template-columns: 1fr 1fr; gap: 3px }

:where(.point, .pairs) .facet { border: 1px solid var(--border); background: var(--paper) }
.facet:hover { background: var(--chosen) }
.facet[aria-pressed=true] { border-color: transparent; background: var(--ink); color: var(--paper) }
.facet[aria-pressed=true] .count { color: inherit }
