.clash { margin-top: 0.6rem; }
p { margin: 0 0 0.5rem; }
ul { display: grid; gap: 0.35rem; margin: 0; padding: 0; }

li {
  display: flex;
  align-items: center;
  justify-content: space-between;
  gap: 0.75rem;
  margin: 0;
  padding: 0.45rem 0.5rem 0.45rem 0.75rem;
  border-radius: 0.5rem;
  background: color-mix(in srgb, var(--flow) 12%, transparent);
}

b { color: var(--flow); }
small { display: block; color: var(--faint); }
.hint { margin: 0.6rem 0 0; color: var(--faint); }
