.attachment {
  display: inline-grid;
  place-items: center;
  width: 2.6rem;
  height: 2rem;
  border-radius: 0.5rem;
  background: color-mix(in srgb, var(--foreground) 5%, transparent);
  color: transparent;
  vertical-align: middle;
  transition: background 0.15s, color 0.15s;
}

.attachment:is(:hover, :focus-visible) { color: var(--muted-foreground) }
.attachment[aria-pressed="true"] { background: var(--gain); color: var(--background) }
.attachment.changed[aria-pressed="true"] { box-shadow: 0 0 0 2px var(--background), 0 0 0 4px var(--gain) }

.attachment.changed[aria-pressed="false"] {
  background: color-mix(in srgb, var(--drop) 14%, transparent);
  color: var(--drop);
  box-shadow: inset 0 0 0 2px var(--drop);
}
