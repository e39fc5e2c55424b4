.store-map {
  margin: 0;
  overflow: hidden;
  border: 1px solid var(--border);
  border-radius: 0.9rem;
  background: var(--sea);
}

h2 { margin: 0; padding: 0.8rem 1rem 0; font-size: 1rem }
svg { display: block; width: 100%; max-height: max(20rem, 100dvh - 17rem) }

.land { fill: var(--land); stroke: light-dark(#b5cbcb, #3a5250); stroke-linejoin: round }

circle {
  fill: var(--dot, light-dark(#a7a69c, #6f7874));
  stroke: var(--land);
  stroke-width: 1.2;
  transition: r 0.2s, fill 0.2s;
}

[data-dot="gain"] { --dot: var(--gain) }
[data-dot="drop"] { --dot: var(--drop) }
[data-dot="both"] { --dot: var(--both) }
circle[data-dot="blocked"] { fill: var(--land); stroke: var(--drop); stroke-width: 2.2 }
i[data-dot="blocked"] { border: 2px solid var(--drop) }

.trip {
  fill: none;
  stroke: var(--foreground);
  stroke-width: 1.4;
  stroke-dasharray: 5 3;
  opacity: 0.65;
}

/* The dashes run from the sender to the receiver. */
@media (prefers-reduced-motion: no-preference) {
  .trip { animation: travel 0.7s linear 7 }
  svg:hover .trip { animation-iteration-count: infinite }
}

@keyframes travel { to { stroke-dashoffset: -8 } }

figcaption {
  display: flex;
  flex-wrap: wrap;
  gap: 0.2rem 1rem;
  padding: 0.6rem 1rem;
  background: var(--card);
  color: var(--muted-foreground);
  font-size: 0.8rem;
}

span { display: inline-flex; align-items: center; gap: 0.35rem }
i { width: 0.7rem; height: 0.7rem; border-radius: 50%; background: var(--dot) }
i.line { width: 1.1rem; height: 0; border-top: 2px dashed; border-radius: 0 }
