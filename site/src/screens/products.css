.coverage { display: inline-flex; align-items: center; gap: 0.6rem }
.coverage span { width: 5rem; overflow: hidden; border-radius: 1rem; background: var(--border) }
.coverage i { display: block; height: 0.45rem; background: var(--gain) }
