@import "stet/look";

@palette { color: #ffb627; gray: cool }

/* The page is always dark, since it's used at night. Each of these colors has one meaning. */
:root {
  --suspect: #ffb627;
  --backup: #ff6b81;
  --free: #45c4f5;
  --hose: #c8f560;
  --pipe: #66778c;
  --night: #0c1219;
  --ground: #121c22;
  --chalk: #e9eef5;
  --faint: #93a2b5;
  --line: #263241;
}

html,
body {
  background: var(--night);
}

h2 {
  font-size: 1rem;
}
