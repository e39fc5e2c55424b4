@import "stet/look";

@palette { color: #14635c; gray: warm }

:root {
  --font-heading: "Iowan Old Style", Charter, Georgia, serif;
  --sea: light-dark(#e0edec, #121d1e);
  --land: light-dark(#fffdf7, #222c2a);
}

/* Teal always means gaining and orange dropping, on the map and in the text. */
:root, .dark {
  --gain: light-dark(#0b7d72, #4fd1c0);
  --drop: light-dark(#bf4d0c, #fb9a55);
  --both: light-dark(#7446b8, #b99af0);
}

/* On a phone, the nav along the bottom is about half of the look's bars. */
.shell { --above-nav: calc(1rem + var(--look-bars, 0px) / 2) }
.toasts { --toasts-inset: auto 1rem calc(var(--above-nav) + 4.5rem) auto }
html { scroll-padding-bottom: 9rem }

/* An earlier file's toast would seem to be about the refused one, and could cover its reason. */
body:has(#refused-file) .toast[data-kind="success"] { display: none }

/* The nav has two rows here, and the look only leaves room for one. */
@media screen and (max-width: 36rem) {
  .shell { --phone-nav: 6.25rem; --above-nav: calc(1rem + var(--phone-nav)); padding-bottom: var(--phone-nav) }
  html { scroll-padding-bottom: 11.75rem }
}

main.flow { max-width: 92rem }
h1 { font-size: 1.9rem; letter-spacing: -0.01em }

.gain { color: var(--gain) }
.drop { color: var(--drop) }

.two-lines { display: inline-grid; justify-items: start; gap: 0; line-height: 1.25; text-align: start }
.two-lines small { color: var(--muted-foreground); font-weight: 400 }

/* The grid of collections and groups. */
.matrix :is(col, th):not(:first-child) { width: auto !important }
.matrix th { white-space: normal; vertical-align: bottom; line-height: 1.2; padding-block: 0.6rem }
.matrix :is(th, td):not(:first-child) { text-align: center; padding-inline: 0.3rem }
.matrix td { padding-block: 0.3rem }
.matrix .two-lines:hover { color: var(--primary-text) }
.matrix td:not(:first-child) { padding: 0 }
.matrix td > div { padding: 0.35rem 0.3rem }

.beside-map {
  display: grid;
  grid-template-columns: minmax(0, 1fr);
  gap: 1.75rem;
  align-items: start;
}

@media (min-width: 75rem) {
  .beside-map { grid-template-columns: minmax(0, 1fr) clamp(17rem, 24vw, 25rem) }
  .beside-map > .store-map { position: sticky; top: 1rem }
}

.table-tools > :first-child { margin-inline-end: auto }
/* Beside four buttons, the search narrows before they wrap. */
.table-tools:has(> button:nth-of-type(4)) > :first-child { flex: 1 1 8rem; min-width: 0; max-width: 13.5rem }

.inline-field { display: flex; align-items: center; justify-content: space-between; gap: 0.75rem }
figcaption .inline-field { width: 100% }
.inline-field select { width: auto }

.changes { max-height: 11rem; margin: 0; padding-inline-start: 1.2rem; overflow: auto; line-height: 1.7 }
.changes li::marker { color: var(--gain) }

.row > select { width: auto }
.tags { --gap: 0.35rem }
a.badge { text-decoration: none }
.badge.dropping { background: color-mix(in srgb, var(--drop) 12%, transparent); color: var(--drop) }

/* Dialogs and their forms. */
dialog.roomy { width: min(46rem, 100vw - 1.5rem); white-space: normal }
/* The rows scroll by themselves, so that Confirm stays in view. */
.clearing :has(> table) { max-height: max(12rem, 100vh - 31rem) }
.fields { display: grid; grid-template-columns: repeat(auto-fit, minmax(8rem, 1fr)); gap: 1rem; align-items: start }
.picker { display: grid; gap: 0.4rem }
.picker > span { font-weight: 500 }
.picker .multi-select { max-height: 9rem; overflow: auto }
