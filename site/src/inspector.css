.inspector {
  display: flex;
  flex-direction: column;
  gap: 1.15rem;
  height: 100%;
  padding: 1rem;
  overflow-y: auto;
  background: var(--card);
  outline: none;
}

header {
  display: grid;
  grid-template-columns: minmax(0, 1fr) auto;
  gap: 0.7rem 0.25rem;
  margin: -1rem -1rem 0;
  padding: 0.9rem 1rem;
  background: var(--tone-wash);
}

hgroup { display: flex; flex-wrap: wrap; align-items: baseline; gap: 0 0.5rem }
hgroup :global(.phase-number) { font-size: 1rem }
header .caption { width: 100%; font-size: 0.72rem; color: var(--tone-ink) }
.actions { display: flex; flex-wrap: wrap; grid-column: 1 / -1; gap: 0.35rem }
h2 { flex: 1; min-width: 0; font-size: 1.45rem; overflow-wrap: anywhere }
.years strong { font: 700 1.35rem var(--font-heading) }

.inspector :global(section) { display: grid; grid-template-columns: minmax(0, 1fr); gap: 0.2rem }
.inspector :global(.chain) { margin-block: 0.2rem 0.6rem }

.aside { display: grid; gap: 0.2rem; padding: 0.45rem 0.6rem; border: 1px dashed var(--line); border-radius: var(--radius); overflow-wrap: anywhere }
