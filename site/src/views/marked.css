.given { --verdict: var(--given) }
.withheld { --verdict: var(--withheld) }

/* The background is ruled like an answer booklet, with a margin down the side. */
.script {
  margin: 0;
  padding: 0 10px 6px 36px;
  border: 0;
  background:
    linear-gradient(90deg, transparent 27px, var(--margin-line) 27px 28px, transparent 28px),
    repeating-linear-gradient(transparent 0 23px, var(--ruled-line) 23px 24px);
  color: var(--ink);
  font: italic 1rem/24px var(--font-script);
}
.script p { margin: 0; line-height: inherit; white-space: pre-wrap; overflow-wrap: anywhere }
.phrase { padding: 1px 2px; border-radius: 3px; box-decoration-break: clone }
.phrase.withheld { text-decoration: underline wavy var(--withheld) 1px; text-underline-offset: 4px }
sup { color: var(--verdict); font: normal 700 .6875rem/0 var(--font-sans); white-space: nowrap }

.rulings {
  display: grid;
  grid-row: span var(--points);
  grid-template-rows: subgrid;
  margin: 0;
  padding: 0;
}
.rulings li {
  display: grid;
  grid-template-columns: 20px minmax(0, 1fr);
  align-content: start;
  gap: 1px 6px;
  margin: 0;
  padding: 5px 10px;
  border-top: 1px solid var(--border);
  line-height: 1.35;
}
.rulings li > :global(svg) { width: 17px; height: 17px; color: var(--verdict); stroke-width: 3 }
.rulings :global(p) { grid-column: 2; margin: 0; line-height: inherit; overflow-wrap: anywhere }
.point { display: flex; flex-wrap: wrap; align-items: baseline; gap: 0 6px }
.verdict { color: var(--verdict) }
.reason { opacity: .85 }
.deciding {
  margin-inline-start: auto;
  padding: 1px 5px;
  border-radius: 3px;
  background: var(--foreground);
  color: var(--paper);
  font-size: .625rem;
  letter-spacing: .04em;
  text-transform: uppercase;
}
