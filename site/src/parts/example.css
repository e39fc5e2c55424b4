/* This sits where the draft's bar will, so that nothing jumps at the first change. */
.example {
  position: sticky;
  bottom: var(--above-nav);
  z-index: 5;
  display: flex;
  flex-wrap: wrap;
  align-items: center;
  justify-content: space-between;
  gap: 0.5rem 1rem;
  padding: 0.7rem 0.8rem 0.7rem 1.25rem;
  border: 1px solid color-mix(in srgb, var(--gain) 40%, transparent);
  border-radius: 0.9rem;
  background: var(--card);
  box-shadow: 0 0.3rem 1.2rem #0002;
}

p { max-width: none; margin: 0 }
