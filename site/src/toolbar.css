header {
  display: flex;
  flex-wrap: wrap;
  align-items: center;
  gap: 0.5rem 0.75rem;
  padding-block: 0.65rem;
}

header img { width: 2.25rem; }
hgroup { margin-inline-end: auto; }
h1 { font-size: 1.2rem; line-height: 1.2; }
hgroup p { margin: 0; color: var(--faint); font-size: 0.8rem; }

.history, .actions { display: flex; align-items: center; gap: 0.25rem; }
.tally { margin-inline-end: 0.75rem; color: var(--hose); font-weight: 700; }

@media (max-width: 48rem) {
  header { column-gap: 0.5rem; }
  hgroup { flex: 1; }
  .history { gap: 0; }
  .actions { flex-wrap: wrap; justify-content: space-between; gap: 0; width: 100%; }
  .actions > :global(button) { padding-inline: 0.55rem; }
  .actions :global(svg) { display: none; }
}
