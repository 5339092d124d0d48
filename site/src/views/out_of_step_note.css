/* It may name hundreds of her answers, so it scrolls. */
.out-of-step {
  max-height: 7rem;
  padding: 2px 6px;
  overflow-y: auto;
  border: 1px solid var(--out-of-step);
  border-radius: 4px;
  background: var(--paper);
}
strong, .out-of-step > :global(svg) { color: var(--out-of-step) }
.out-of-step > :global(svg) { width: 13px; height: 13px; margin-inline-end: 4px; vertical-align: -2px }
button { padding: 4px 3px; font-weight: 700; white-space: nowrap }
