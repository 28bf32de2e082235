.cover-card {
  display: flex;
  flex-wrap: wrap;
  align-items: center;
  gap: 0.5rem 0.9rem;
  min-height: 4rem;
  padding: 0.5rem 0.5rem 0.5rem 1rem;
  background: #1b2633;
}

h2 { margin: 0; font-size: 1.4rem; }
.about { flex: 1; }
.about p { margin: 0; color: var(--faint); font-size: 0.85rem; }
.about .reach { color: var(--chalk); }
.flows { display: flex; gap: 0.5rem; }

.jet { display: flex; flex-wrap: wrap; order: 2; align-items: center; gap: 0.25rem 0.5rem; width: 100%; }
.jet label { color: var(--faint); font-size: 0.85rem; }
.jet .input { width: 5rem; padding-inline-end: 0.6rem; }
.jet input { min-width: 0; text-align: end; }
.jet :global(.each-way) { flex: 1; order: 1; }

@media (max-width: 40rem) {
  .cover-card { padding-bottom: 0.75rem; }
  .flows, .jet, .cover-card > :global(.drill-buttons) { order: 1; width: 100%; padding-inline-end: 0.5rem; }
  .flows button, .jet :global(button) { flex: 1; }
  .jet :global(small) { width: 100%; }
  .jet :global(.each-way) { flex-basis: 100%; order: 0; }
}
