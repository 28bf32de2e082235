@import "stet/look";

@palette { color: #ffb627; gray: cool }

/* The page is always dark, since it's used at night. Each of these colors has one meaning. */
:root {
  --suspect: #ffb627;
  --backup: #ff6b81;
  --free: #45c4f5;
  --jetted: #dd8cff;
  --hose: #c8f560;
  --pipe: #66778c;
  --night: #0c1219;
  --ground: #121c22;
  --chalk: #e9eef5;
  --faint: #93a2b5;
  --line: #263241;
}

/* The look's own surfaces take the same night blue as the map. */
.page {
  --background: var(--night);
  --popover: #141d28;
  --card: #141d28;
  --muted: #18222e;
  --secondary: #222e3d;
  --accent: #2b394b;
  --selected: #1f2c3b;
  --border: var(--line);
}

html,
body,
.page {
  background: var(--night);
}

h2 {
  font-size: 1rem;
}

[data-flow="backing_up"] { --flow: var(--backup); }
[data-flow="running_freely"] { --flow: var(--free); }
[data-flow="jetted"] { --flow: var(--jetted); }

.flow-button {
  border: 1px solid color-mix(in srgb, var(--flow) 60%, transparent);
  background: transparent;
  color: var(--flow);
}

.flow-button:hover {
  background: color-mix(in srgb, var(--flow) 15%, transparent);
}

.flow-button[aria-pressed="true"] {
  background: var(--flow);
  color: var(--night);
}
