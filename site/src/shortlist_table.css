.nothing { margin: 0; padding: 1.5rem 1rem; color: var(--faint); text-align: center; }
.filtered-out { margin: 0.6rem 0 0; color: var(--faint); font-size: 0.85rem; }

.shortlist :global(:is(thead, th)) { background: var(--night); }
.shortlist :global(tr:not(:hover, :has([aria-current="true"]))) { --row-background: var(--night); }
.shortlist :global(table) { width: 100% !important; min-width: 0 !important; }
.shortlist :global(:is(th, td)) { padding-inline: 0.4rem; }

.hazards { color: var(--faint); font-size: 0.78rem; white-space: normal; }
.hazards .private { color: #b9aef5; }
.hazards .already-up { color: var(--hose); white-space: nowrap; }
.hazards [data-flow] { color: var(--flow); }

.gauge { width: 4.5rem; height: 5px; max-width: 100%; margin: 0.2rem 0 0 auto; border-radius: 3px; background: #ffb62745; }
.gauge div { height: 100%; border-radius: inherit; background: var(--hose); transition: width 0.2s; }
