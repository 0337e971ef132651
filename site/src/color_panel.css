.themes { display: grid; grid-template-columns: 1fr 1fr; gap: 0.6rem }

.theme {
  display: grid;
  justify-content: start;
  gap: 0.5rem;
  padding: 0.75rem;
  border: 1px solid var(--border);
  border-radius: var(--radius);
}
.theme[aria-pressed="true"] { box-shadow: 0 0 0 2px var(--background), 0 0 0 4px var(--primary) }

.inks { display: flex; gap: 0.2rem }
.inks i { width: 1.1rem; height: 1.1rem; border-radius: 50% }

.legend { margin: 0.25rem 0 0 }
.legend div { display: flex; height: 0.9rem; overflow: hidden; border-radius: 1rem }
.legend i { flex: 1 }
.legend figcaption { display: flex; justify-content: space-between; margin-top: 0.2rem; font-size: 0.75rem }
