.marking {
  container-type: inline-size;
  display: flex;
  flex-direction: column;
  min-height: 100%;
  padding: 10px 16px 0;
}
.marking :global(:is(h2, h3, p)) { margin: 0 }
.marking :global(:is(button, select, textarea)) { scroll-margin-bottom: 130px } /* For .actions */

.marking .prompt { margin-bottom: 8px; color: var(--muted-foreground); line-height: 1.35 }

.marking .brought-back {
  margin-bottom: 8px;
  padding: 4px 10px;
  border-radius: 6px;
  background: var(--chosen);
  line-height: 1.35;
}

/* As in the comparison, the three sheets share their rows. The form is first for the Tab key. */
.sheets {
  display: grid;
  grid-template-columns: minmax(0, 1fr) minmax(0, 1.9fr) minmax(0, 1fr);
  gap: 0 10px;
  margin-bottom: 10px;
}
.sheets > :global(*) { grid-row: 1 / span calc(var(--points) + 2); border-radius: 8px }
.draft {
  display: grid;
  grid-column: 2;
  grid-template: subgrid / minmax(0, 1fr);
  overflow: clip;
  border: 1px solid var(--mine);
  background: var(--paper);
  box-shadow: 0 0 0 1px var(--mine);
}
.awaited {
  align-content: center;
  padding: 24px;
  border: 1px dashed var(--faint);
  color: var(--muted-foreground);
  text-align: center;
}

/* There's room for a neighbor's heading, so that the points hardly move when one appears. */
header { display: flex; align-items: center; gap: 8px; min-height: 70px; padding: 8px 10px }
header select { width: auto; margin-inline-start: auto }
h2 { outline: none; font: 700 1.0625rem/1.1 var(--font-heading); scroll-margin-top: 200px }

textarea { min-height: 0; padding-block: 4px; resize: none }
select, textarea { background-color: var(--paper) }
.words {
  width: auto;
  min-height: 70px;
  margin: 0 10px 8px;
  color: var(--ink);
  font: italic 1rem/1.3 var(--font-script);
}

.point {
  display: grid;
  grid-template-columns: minmax(0, 1fr) auto auto 10.5rem;
  align-content: start;
  align-items: center;
  gap: 4px;
  padding: 5px 10px;
  border-top: 1px solid var(--border);
}
.point b { line-height: 1.2 }
.point button { gap: 3px; padding-inline: 8px }
.point > :global(:is(textarea, p)) { grid-column: 1 / -1 }
.give[aria-pressed=true] { background: var(--given); color: var(--paper) }
.withhold[aria-pressed=true] { background: var(--withheld); color: var(--paper) }

.actions {
  position: sticky;
  bottom: 0;
  display: flex;
  flex-wrap: wrap;
  align-items: center;
  justify-content: end;
  gap: 6px 10px;
  margin: auto -16px 0;
  padding: 6px 16px;
  border-top: 1px solid var(--faint);
  background: var(--desk);
}
.refusal, .warning { width: 100%; font-weight: 700; line-height: 1.25 }
.refusal { color: var(--withheld) }
.warning { color: var(--out-of-step) }
.warning :global(svg) { width: 13px; height: 13px; margin-inline-end: 4px; vertical-align: -2px }
.outcome { display: flex; flex: 1; align-items: center; gap: 8px; line-height: 1.25 }
.outcome :global(.mark) { font: 1.375rem var(--font-heading) }

/* Without room beside the form, the neighbors follow it. */
@container (width < 58rem) {
  .sheets { grid-template-columns: minmax(0, 1fr); margin-bottom: 0 }
  .sheets > :global(*) { grid-area: span calc(var(--points) + 2) / 1; margin-bottom: 10px }
  .awaited { display: none }
  header { min-height: 0 }
}

@container (width < 30rem) {
  .point { grid-template-columns: auto auto minmax(0, 1fr) }
  .point b { grid-column: 1 / -1 }
  .marking :global(:is(button, select, textarea)) { scroll-margin-bottom: 170px }
}

@container (width < 22rem) {
  .outcome { flex-basis: 100%; font-size: .8125rem }
  .point select { grid-column: 1 / -1 }
}
