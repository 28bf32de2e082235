.drill-buttons { display: flex; gap: 0.5rem; }
.drill-buttons :global(button) { flex: auto; border: 1px solid #4b5a6d; }

.cleared {
  padding: 1.1rem;
  border: 1px solid var(--free);
  border-radius: 0.75rem;
  background: color-mix(in srgb, var(--free) 10%, transparent);
}

.cleared h2 { color: var(--free); font-size: 1.4rem; }
.cleared p { margin: 0.3rem 0 0; }
.cleared button { margin-top: 0.9rem; }

.burst { pointer-events: none; }
.burst path { fill: var(--suspect); stroke: var(--night); stroke-width: 2; stroke-linejoin: round; }

@media (prefers-reduced-motion: no-preference) {
  .burst path { animation: burst 0.5s ease-out; }
}

@keyframes burst {
  from { scale: 4; opacity: 0; }
}
