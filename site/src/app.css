.page {
  max-width: 120rem;
  margin-inline: auto;
  padding: 0 1rem 1rem;
}

main {
  display: grid;
  grid-template-columns: minmax(0, 1fr) 29rem;
  align-items: start;
  gap: 1rem;
}

.drawings {
  overflow: clip;
  border: 1px solid var(--line);
  border-radius: 0.75rem;
  background: var(--ground);
}

.panel {
  display: grid;
  grid-template-columns: minmax(0, 1fr);
  gap: 0.9rem;
}

/* The cover's card lies over the key, so that nothing moves when it opens. */
.dock {
  display: grid;
  border-top: 1px solid var(--line);
}

.dock > :global(*) {
  grid-area: 1 / 1;
}

/* On a short screen, the chosen cover's card stays in sight. */
.dock:has(:global(.cover-card)) {
  position: sticky;
  bottom: 0;
  z-index: 2;
}

.panel :global([role="tabpanel"]) {
  padding-top: 0;
}

/* The drawings stay in sight beside a long list, and are never much taller than the window. */
@media (min-width: 62rem) {
  .page { max-width: max(82rem, calc(121dvh + 22rem)); }
  .drawings { position: sticky; top: 0.5rem; }
}

/* In one column, the answer comes straight after the map, and the side view goes last. */
@media (max-width: 61.99rem) {
  .page { padding: 0 0.75rem 12rem; }
  main { grid-template-columns: minmax(0, 1fr); gap: 0; }
  .drawings { display: contents; }
  .drawings > :global(*) { margin-inline: -0.75rem; }
  .drawings > :global(.side-view) { order: 1; margin-top: 1rem; }
  .panel { margin-top: 0.5rem; }

  .dock > :global(.cover-card) {
    position: fixed;
    inset: auto 0 0;
    z-index: 5;
    box-shadow: 0 -0.5rem 1.5rem #000a;
  }
}
