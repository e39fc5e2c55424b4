.tools { --gap: 0.15rem; flex-wrap: nowrap }

.draft-bar {
  position: sticky;
  bottom: var(--above-nav);
  z-index: 5;
  display: flex;
  align-items: center;
  gap: clamp(1rem, 3vw, 2.5rem);
  padding: 0.7rem 0.8rem 0.7rem 1.25rem;
  border: 1px solid var(--border);
  border-radius: 0.9rem;
  background: #16302d;
  color: var(--foreground);
  box-shadow: 0 0.5rem 2rem #0004;
}

.draft-bar p { display: grid; margin: 0; line-height: 1.3; font-variant-numeric: tabular-nums }
.draft-bar small { color: #b5c9c5 }
