.page {
  max-width: 120rem;
  margin-inline: auto;
  padding: 0 1rem 1rem;
}

main {
  display: grid;
  grid-template-columns: minmax(0, 1fr) 29rem;
  align-items: start;
  gap: 1rem;
}

.drawings {
  overflow: clip;
  border: 1px solid var(--line);
  border-radius: 0.75rem;
  background: var(--ground);
}

.panel {
  display: grid;
  grid-template-columns: minmax(0, 1fr);
  gap: 0.9rem;
}

.dock {
  border-top: 1px solid var(--line);
}

/* On a short screen, the chosen cover's card stays in sight. */
.dock:has(:global(.cover-card)) {
  position: sticky;
  bottom: 0;
  z-index: 2;
}

.panel :global([role="tabpanel"]) {
  padding-top: 0;
}
