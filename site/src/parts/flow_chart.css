.flow-chart {
  padding: 1rem 1.25rem;
  border: 1px solid var(--border);
  border-radius: 0.9rem;
  background: var(--card);
}

.stranded { --part: var(--drop) }
.transferred { --part: light-dark(#33413f, #c9d4d2) }
.ordered { --part: var(--gain) }

p { max-width: none; margin: 0; color: var(--muted-foreground) }
b { color: var(--foreground) }
.opening { text-align: end }

.bars { display: grid; gap: 3px; margin-block: 0.3rem }
.bar { display: flex; height: 1.9rem; overflow: hidden; border-radius: 0.35rem; background: var(--muted) }
i { background: var(--part) }
i, .bracket { transition: width 0.3s }

.bracket { height: 0.45rem; border: 1px solid var(--muted-foreground) }
.above { border-bottom: 0 }
.below { justify-self: end; border-top: 0 }

dl { display: flex; flex-wrap: wrap; justify-content: space-between; gap: 0.5rem; margin: 1rem 0 0 }
dt { color: var(--muted-foreground) }

dd {
  margin: 0;
  color: var(--part);
  font-size: clamp(1.05rem, 2.2vw, 1.7rem);
  font-weight: 650;
  font-variant-numeric: tabular-nums;
  line-height: 1.2;
}

div.transferred { text-align: center }
div.ordered { text-align: end }
