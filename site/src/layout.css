.tools { --gap: 0.15rem; flex-wrap: nowrap }

nav { overflow-x: auto }

nav a { min-width: 3.7rem }

/* Nine links don't fit across a phone, so they take two rows. */
@media (max-width: 36rem) {
  nav { flex-wrap: wrap; gap: 0; height: var(--phone-nav); padding-block: 0.2rem }
  nav a { flex: 0 0 20%; min-width: 0; height: 50% }
}

.unsaved { position: sticky; top: 0; z-index: 5; background: var(--background) }
.unsaved .alert { max-width: none }

.draft-bar {
  position: sticky;
  bottom: var(--above-nav);
  z-index: 5;
  display: flex;
  align-items: center;
  gap: clamp(1rem, 3vw, 2.5rem);
  padding: 0.7rem 0.8rem 0.7rem 1.25rem;
  border: 1px solid var(--border);
  border-radius: 0.9rem;
  background: #16302d;
  color: var(--foreground);
  box-shadow: 0 0.5rem 2rem #0004;
}

.draft-bar p { margin: 0; line-height: 1.3; font-variant-numeric: tabular-nums }
.draft-bar small { display: block; color: #b5c9c5 }
