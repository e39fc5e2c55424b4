.why { width: min(29rem, 100vw) }

.title { display: flex; align-items: start; justify-content: space-between; gap: 1rem }
h2 { margin: 0; font-size: 1.3rem }

.steps { margin-block: 1.25rem 0; padding: 0; list-style: none }
li { position: relative; display: flex; gap: 0.8rem; padding-bottom: 1.2rem }
li p { margin: 0.1rem 0 0; color: var(--muted-foreground) }

li > span {
  display: grid;
  flex: none;
  place-items: center;
  width: 1.6rem;
  height: 1.6rem;
  border-radius: 50%;
  background: var(--muted-foreground);
  color: var(--background);
}

li[data-answer="yes"] > span { background: var(--gain) }
li[data-answer="no"] > span { background: var(--drop) }

/* A line joins each step to the next. */
li:not(:last-child)::before {
  content: "";
  position: absolute;
  inset-block: 1.8rem 0.2rem;
  inset-inline-start: calc(0.8rem - 1px);
  border-inline-start: 2px solid var(--border);
}

form { padding-top: 1.1rem; border-top: 1px solid var(--border) }
