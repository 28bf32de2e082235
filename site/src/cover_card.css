.cover-card {
  display: flex;
  align-items: center;
  gap: 0.5rem 0.9rem;
  min-height: 4rem;
  padding: 0.5rem 0.5rem 0.5rem 1rem;
  background: #1b2633;
}

h2 { margin: 0; font-size: 1.4rem; }
.about { flex: 1; }
.about p { margin: 0; color: var(--faint); font-size: 0.85rem; }
.about .reach { color: var(--chalk); }
.flows { display: flex; gap: 0.5rem; }

@media (max-width: 40rem) {
  .cover-card { flex-wrap: wrap; padding-bottom: 0.75rem; }
  .flows, .cover-card > :global(.drill-buttons) { order: 1; width: 100%; padding-inline-end: 0.5rem; }
  .flows button { flex: 1; }
}
