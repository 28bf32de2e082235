svg {
  display: block;
  width: 100%;
  background: var(--ground);
  user-select: none;
}

.pipe {
  --width: 4px;
  stroke: var(--pipe);
  stroke-width: var(--width);
  stroke-linecap: round;
}

.pipe.drain {
  --width: 2px;
}

.scale path { fill: none; stroke: var(--faint); }
.scale text { fill: var(--faint); font-size: 11px; text-anchor: end; }
