svg {
  display: block;
  width: 100%;
  background: var(--ground);
  user-select: none;
}

.pipe {
  --width: 3.5px;
  color: var(--pipe);
  fill: none;
  stroke-linecap: round;
  transition: color 0.3s;
}

.pipe.drain { --width: 2px; }
.pipe[data-state="suspect"] { --width: 12px; color: var(--suspect); }
.pipe[data-state="backed_up"] { --width: 4px; color: var(--backup); }
.pipe[data-state="clear"], .pipe[data-state="disputed"] { --width: 5px; color: var(--free); }

/* Jetted metres have a sleeve, under the pipe's own color. A round end would overlap it by 2 m. */
.jetted { stroke: var(--jetted); stroke-width: 12; }
.has-jets .pipe[data-state="suspect"] { stroke-linecap: butt; }
.pipe[data-state="jetted"] { color: transparent; }

.bore { stroke: currentColor; stroke-width: var(--width); }
.arrow { fill: currentColor; }
.glow { stroke: currentColor; stroke-width: 14; filter: blur(7px); opacity: 0; transition: opacity 0.3s; }
[data-state="suspect"] .glow { opacity: 0.7; }
[data-state="suspect"] .arrow { fill: var(--night); d: path("M-3 -2.5L3 0L-3 2.5Z"); }
[data-state="disputed"] .water { stroke: var(--backup); stroke-width: 5; stroke-dasharray: 5 14; }

[data-state="clear"] .water {
  stroke: #e3f7ff;
  stroke-width: 2;
  stroke-dasharray: 2 12;
}

@media (prefers-reduced-motion: no-preference) {
  [data-state="clear"] .water { animation: flow 0.9s linear infinite; }
}

@keyframes flow {
  to { stroke-dashoffset: -14; }
}

.laid-hose path { fill: none; stroke-linecap: round; stroke-linejoin: round; }
.casing { stroke: var(--night); stroke-width: 5; }
.core { stroke: var(--hose); stroke-width: 2.5; }
.nozzle { fill: var(--hose); stroke: var(--night); stroke-width: 2; }

.scale path { fill: none; stroke: var(--faint); }
.scale text { fill: var(--faint); font-size: 11px; text-anchor: end; }
