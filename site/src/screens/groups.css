.groups { display: grid; grid-template-columns: repeat(auto-fill, minmax(min(21rem, 100%), 1fr)); gap: 1rem }

article {
  display: grid;
  grid-template-columns: minmax(0, 1fr) 8.5rem;
  overflow: hidden;
  border: 1px solid var(--border);
  border-radius: 0.9rem;
  background: var(--card);
}

.about { padding: 0.7rem 0.5rem 1rem 1rem }
.title { display: flex; align-items: center; justify-content: space-between }
h2 { margin: 0; font-size: 1.1rem; overflow-wrap: anywhere }
.tags { margin-top: 0.8rem }
.thumbnail { align-content: center; background: var(--sea) }
.thumbnail :global(circle[data-dot]) { r: 9px }
