.catalog {
  display: flex;
  flex-direction: column;
  height: 100%;
  min-height: 0;
  background: var(--paper);
}

.no-rows { margin: auto; padding: 16px; text-align: center }
.no-rows p { margin: 0 0 10px }

.answers {
  flex: 1;
  min-height: 0;
  margin: 0; /* The table's own margin reaches out past its parent. */
  padding: 0;
  border: 0;
  border-radius: 0;
  scroll-padding-block: 40px 12px;
}
.answers :global(tbody tr) { --row-background: var(--paper) }
.answers :global(tbody tr:hover) { --row-background: var(--desk) }
.answers :global(tbody tr:has([aria-current])) { --row-background: var(--chosen) }

.words {
  display: block;
  color: var(--ink);
  font: italic .875rem/1.15 var(--font-script);
  white-space: pre-wrap;
  overflow-wrap: anywhere;
  text-wrap-style: pretty; /* Where it can, this keeps a unit from being alone on the last line. */
}

.treatment { display: block; line-height: 1.25; white-space: normal; overflow-wrap: anywhere }
.treatment b { color: var(--withheld) }
.treatment b.given { color: var(--given) }

.likeness {
  display: block;
  min-width: 4rem;
  padding: 0 6px;
  border-radius: 3px;
  background: linear-gradient(90deg, color-mix(in srgb, var(--ink) 30%, transparent) var(--share), var(--desk) 0);
  font-variant-numeric: tabular-nums;
}

.pips { display: flex; gap: 3px }
.pip {
  display: grid;
  place-content: center;
  width: 17px;
  height: 17px;
  border: 1px solid var(--faint);
  border-radius: 50%;
  color: var(--muted-foreground);
  font-size: .625rem;
}
.pip.given {
  border-color: transparent;
  background: var(--given);
  color: var(--paper);
  font-weight: 700;
}

.slips { display: flex; flex-wrap: wrap; row-gap: 2px; padding-block: 2px; line-height: 1.25 }

@media (width > 48rem) {
  .answers :global(table) { table-layout: fixed; width: 100% }
  .words, .treatment { padding-block: 2px }
  .topic { display: block; line-height: 1.2; white-space: normal }
  .answers :global(th button) { flex-direction: row }
  .answers:not(:has(.treatment)) :global(th:last-child) { width: clamp(11rem, 36vw - 12rem, 28rem) }
  .answers :global(td) { overflow: hidden; text-overflow: ellipsis }
  .answers :global(:is(td, th)) { height: 28px; padding: 0 8px; text-align: start }
  .answers :global(:is(td, th):first-child) { padding-inline-start: 16px }
  .answers :global(th:last-child) { line-height: 1.15; white-space: normal }
  .answers:has(.treatment) { scroll-padding-top: 76px } /* A slip's heading may take five lines. */
  .answers :global(td:has([aria-current])) { box-shadow: inset 3px 0 var(--ink) }
}

/* A touch screen's text is larger. */
@media (width > 48rem) and (pointer: coarse) {
  .answers :global(th[aria-label="Answer"]) { width: 100px }
}

/* With the Question column in a window this narrow, the others have to make room for the words. */
@media (48rem < width < 75rem) {
  .answers:has(.topic) :global(th[aria-label="Match"]) { width: 76px }
  .answers :global(th[aria-label="Question"]) { width: 92px }
  .answers:has(.topic):not(:has(.treatment)) :global(th:last-child) { width: 9rem }
  .likeness { min-width: 0 }
}

/* Here the table's rows are cards, each with its figures on one line. */
@media (width <= 48rem) {
  .answers { padding-inline: 16px }
  .answers :global(tbody tr) {
    display: flex;
    flex-wrap: wrap;
    align-items: center;
    gap: 3px 10px;
    padding: 8px 0;
  }
  .answers :global(td) { flex: none; width: auto; min-height: 0; margin: 0; padding: 0 }
  .answers :global(td:has(.mark)) { margin-inline-start: auto }
  .answers :global(td:nth-last-child(-n + 2)) { width: 100%; max-width: none; white-space: normal }
  .answers :global(tbody :is(tr, td)::before), .answers :global(tbody tr::after) { content: none }
}
