.spread {
  display: flex;
  flex: none;
  align-items: end;
  gap: 8px;
  color: var(--muted-foreground);
  font-size: .6875rem;
}
.spread p { display: grid; margin: 0 2px 8px 0; line-height: 1.2; text-align: end }

.heap { line-height: 1.3; text-align: center }
.dots {
  display: flex;
  flex-wrap: wrap-reverse;
  justify-content: center;
  gap: 1px;
  width: 47px;
  padding-bottom: 2px;
  border-bottom: 1px solid var(--faint);
}

.dot { width: 11px; height: 11px; min-height: 0; border-radius: 50%; background: var(--faint) }
.dot:hover { background: var(--muted-foreground) }
.dot:is(.below, .above) { box-shadow: inset 0 0 0 1px var(--ink) }
.dot.below { background: #8fc0fa }
.dot.above { background: #ffdc3d }
.dot.current { background: var(--foreground) }

@container (width < 28rem) {
  .spread { flex-wrap: wrap; justify-content: center; row-gap: 0 }
  .spread p { display: flex; justify-content: center; gap: 4px; width: 100% }
}

@container (width < 24rem) {
  .dots { width: 35px }
}
