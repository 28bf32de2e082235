h2 { font-size: 1.15rem; }
h2 strong { color: var(--suspect); font-size: 1.9rem; line-height: 1; }
p { margin: 0.25rem 0 0; color: var(--faint); }
.conflict { display: flex; align-items: center; gap: 0.5rem; color: var(--backup); }
