/* The padding makes room for a finger, and the margin keeps the question's lines evenly spaced. */
button {
  display: inline-flex;
  align-items: center;
  gap: 2px;
  margin-block: -6px;
  padding-block: 6px;
  white-space: nowrap;
}

.scheme {
  display: grid;
  grid-template-columns: repeat(auto-fit, minmax(7.5rem, 1fr));
  gap: 6px 14px;
  margin: 0 0 10px;
  padding: 6px 10px;
  border: 1px solid var(--faint);
  border-radius: 8px;
  background: var(--paper);
  line-height: 1.35;
}
dt { color: var(--foreground); font-weight: 700 }
dd { margin: 0 }
