.tick-sheet { width: min(30.5rem, 100vw); max-width: none; padding: 0 1rem 1rem; }

/* The map stays bright behind the sheet, so that each tick can be seen to land. */
.tick-sheet::backdrop { background: #0003; backdrop-filter: none; }

header {
  position: sticky;
  top: 0;
  z-index: 1;
  display: flex;
  align-items: center;
  justify-content: space-between;
  margin: 0;
  padding-block: 0.75rem;
  border-bottom: 1px solid var(--line);
  background: var(--popover);
}

header p { margin: 0; font-weight: 600; }
h2 { margin: 1rem 0 0.5rem; }

.street { display: grid; grid-template-columns: 6.5rem 1fr; align-items: baseline; margin: 0.3rem 0 0; }
.street > span { color: var(--faint); font-size: 0.85rem; }

.ticks { display: flex; flex-wrap: wrap; gap: 0.3rem; margin: 0; }
.ticks button { min-width: 2.3rem; padding-inline: 0.5rem; }
.ticks button[aria-pressed="false"] { border-color: #3a4859; color: var(--chalk); }
h2 + .ticks button { width: 2.85rem; padding-inline: 0; }
