.nothing { margin: 0; padding: 1.5rem 1rem; color: var(--faint); text-align: center; }
.log { margin: 0; padding: 0; outline: none; }

li {
  display: grid;
  grid-template-columns: 1fr 6.5rem auto;
  align-items: center;
  gap: 0.75rem;
  margin: 0;
  padding-block: 0.45rem;
  border-bottom: 1px solid var(--line);
  font-size: 0.9rem;
}

b { color: var(--flow); }
.left { color: var(--faint); font-size: 0.82rem; }
i { display: block; height: 5px; border-radius: 3px; background: var(--suspect); }
