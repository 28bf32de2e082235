.kit {
  display: grid;
  gap: 0.5rem;
  padding: 0.7rem 0.9rem 0.8rem;
  border: 1px solid var(--line);
  border-radius: 0.75rem;
}

label { color: var(--faint); font-size: 0.8rem; }

.hose {
  display: grid;
  grid-template-columns: auto minmax(0, 1fr) 5rem;
  align-items: center;
  gap: 0.2rem 0.75rem;
}

.hose .input input { min-width: 0; text-align: end; }
.hose .input { padding-inline-end: 0.6rem; }
.hose small { grid-column: 1 / -1; }

.filters {
  display: grid;
  grid-template-columns: minmax(0, 1fr) minmax(0, 1.2fr) auto;
  gap: 0.75rem;
}

.filters label { display: grid; grid-template: auto 2.25rem / 1fr; align-items: center; gap: 0.2rem; }
