.mark { color: var(--muted-foreground); font-variant-numeric: tabular-nums; white-space: nowrap }
.mark b { color: var(--foreground); font-size: 1.15em }

.slip {
  margin-inline-end: 4px;
  padding: 1px 5px;
  border: 1px dashed var(--faint);
  border-radius: 4px;
  color: var(--muted-foreground);
  font-size: .6875rem;
  font-weight: 400;
  white-space: nowrap;
}
.slip.costly { border-color: transparent; background: var(--withheld-wash); color: var(--withheld) }

.mine {
  padding: 1px 4px;
  border-radius: 4px;
  background: var(--mine);
  color: var(--paper);
  font: 700 .625rem var(--font-sans);
  vertical-align: 1px;
}
