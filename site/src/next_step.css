/* It keeps one height, so that the slider below stays put while the advice changes. */
.next-step {
  display: grid;
  gap: 0.55rem;
  align-content: space-between;
  min-height: 12.7rem;
  padding: 0.8rem 0.9rem 0.9rem;
  border: 1px solid color-mix(in srgb, var(--hose) 40%, transparent);
  border-radius: 0.75rem;
  background: color-mix(in srgb, var(--hose) 6%, transparent);
}

header { display: flex; align-items: center; gap: 0.8rem; }
h2 { margin: 0; font-size: 1.25rem; }
p { margin: 0; }
header p, .longer-hose { color: var(--faint); font-size: 0.85rem; }
.reason { font-size: 0.9rem; }

/* This is drawn as an iron cover, with a notched ring round its number. */
.lid {
  display: grid;
  flex: none;
  place-items: center;
  width: 3.4rem;
  height: 3.4rem;
  border-radius: 50%;
  outline: 3px dotted #0c121999;
  outline-offset: -7px;
  background: var(--hose);
  color: var(--night);
  font-size: 0.9rem;
  font-weight: 800;
}

/* The sentence about each way goes beside the button, where it adds no height. */
.jet { display: flex; align-items: center; gap: 0.6rem; }
.jet :global(button) { flex: 1 0 auto; }
.jet :global(.each-way) { flex: 0 1 12rem; }

.outcomes { display: grid; grid-template-columns: 1fr 1fr; gap: 0.5rem; }
.outcomes button { flex-direction: column; gap: 0; height: auto; padding-block: 0.4rem; }
.outcomes small { color: var(--faint); font-weight: 400; }
