.kit {
  display: grid;
  gap: 0.5rem;
  padding: 0.7rem 0.9rem 0.8rem;
  border: 1px solid var(--line);
  border-radius: 0.75rem;
}

label { color: var(--faint); font-size: 0.8rem; }

.hose {
  position: relative;
  display: grid;
  grid-template-columns: auto minmax(0, 1fr) 5rem;
  align-items: center;
  gap: 0.2rem 0.75rem;
}

.hose .input input { min-width: 0; text-align: end; }
.hose .input { padding-inline-end: 0.6rem; }

/* The warning takes no room, so that nothing moves from under a click when it goes. */
.hose small {
  position: absolute;
  inset: auto 0 100%;
  margin-bottom: 0.15rem;
  padding-inline: 0.4rem;
  border: 1px solid;
  border-radius: 0.3rem;
  background: var(--night);
  pointer-events: none;
}

.filters {
  display: grid;
  grid-template-columns: minmax(0, 1fr) minmax(0, 1.2fr) auto;
  gap: 0.75rem;
}

.filters label { display: grid; grid-template: auto 2.25rem / 1fr; align-items: center; gap: 0.2rem; }
