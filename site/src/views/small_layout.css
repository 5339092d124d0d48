main, .cover { display: grid; grid-template: minmax(0, 1fr) auto / minmax(0, 1fr); gap: 0 }
main { grid-column: 1 / -1 }

.cover {
  --facet-height: 36px;
  width: 100%;
  max-width: none;
  max-height: 96dvh;
  padding: 0;
  overflow: hidden;
  background: var(--desk);
}
.contents { overflow-y: auto }

footer { display: flex; gap: 8px; margin: 0; padding: 8px 16px; border-top: 1px solid var(--faint) }
footer :global(button) { flex: 1; min-height: 40px }
