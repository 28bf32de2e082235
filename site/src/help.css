details { color: var(--faint); font-size: 0.85rem; }
p { margin: 0.5rem 0 0; }
