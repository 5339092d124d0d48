.comparison { container-type: inline-size; padding: 10px 16px 14px }
.comparison :is(h2, h3, p) { margin: 0 }
.nothing-open { margin: 0; padding: 64px 16px; color: var(--muted-foreground); text-align: center }

.question {
  display: flex;
  align-items: center;
  justify-content: space-between;
  gap: 8px 24px;
  margin-bottom: 10px;
}
.question h2 {
  display: inline;
  margin-inline-end: 8px;
  font: 700 1.0625rem/1.1 var(--font-heading);
}
.question p { display: inline; margin-inline-end: 8px; color: var(--muted-foreground) }

/* The three answers share their rows, so that a point can be read straight across. */
.sheets { display: grid; grid-template-columns: repeat(3, minmax(0, 1fr)); gap: 0 10px }
.sheets > article { grid-row: span calc(var(--points) + 2); border-radius: 8px }

.paper {
  display: grid;
  grid-template-rows: subgrid;
  overflow: clip;
  border: 1px solid var(--faint);
  background: var(--paper);
}
.paper.open { border-color: var(--ink); box-shadow: 0 0 0 1px var(--ink), 0 6px 18px #1b264422 }

.paper > header {
  display: grid;
  grid-template-columns: auto minmax(0, 1fr) auto;
  align-content: start;
  align-items: center;
  gap: 1px 10px;
  padding: 8px 10px;
  border-bottom: 1px solid var(--border);
  outline: none;
}
.score { grid-row: 1 / 3; font: 1.375rem var(--font-heading) }
.eyebrow {
  display: flex;
  flex-wrap: wrap;
  gap: 0 8px;
  color: var(--muted-foreground);
  font-size: .6875rem;
  font-weight: 700;
  letter-spacing: .05em;
  text-transform: uppercase;
}
.filtered-out {
  display: flex;
  align-items: center;
  gap: 3px;
  font-weight: 400;
  letter-spacing: 0;
  text-transform: none;
}
h3 { font: 700 .875rem/1.25 var(--font-sans); letter-spacing: 0 }
.paper h3 { grid-area: 2 / 2 }
.paper button, .own-actions { grid-area: 1 / 3 / 3 }
.own-actions { display: flex; gap: 4px }

.absent {
  display: grid;
  place-content: center;
  justify-items: center;
  gap: 6px;
  padding: 24px;
  border: 1px dashed var(--faint);
  text-align: center;
}
.absent :is(p, small) { color: var(--muted-foreground) }
.absent :global(svg) { width: 24px; height: 24px; color: var(--muted-foreground) }

.swipe-hint { display: none; justify-content: space-between; color: var(--muted-foreground) }

@container (44rem <= width < 60rem) {
  .own-actions { flex-direction: column }
}

/* On a phone the neighbors peek in from either side, and are a swipe away. */
@container (width < 44rem) {
  .question { flex-direction: column }
  .swipe-hint { display: flex; font-size: .8125rem }
  .sheets {
    grid-template-columns: repeat(3, 92cqw);
    gap: 0 6px;
    margin-inline: -16px;
    padding: 6px 16px;
    overflow-x: auto;
    scroll-snap-type: x mandatory;
  }
  .sheets > article { scroll-snap-align: center }
  .paper.open { box-shadow: 0 0 0 1px var(--ink) }
}
