text {
  fill: var(--chalk);
  font-size: 12px;
  text-anchor: middle;
  dominant-baseline: central;
}

.property rect { fill: #2c3949; stroke: #43546a; }
.property text { fill: #b9c5d4; }

.property[aria-checked="true"] rect { fill: var(--backup); stroke: #ffd0d7; }
.property[aria-checked="true"] text { fill: var(--night); font-weight: 700; }

[tabindex] { cursor: pointer; outline: none; }
[tabindex]:hover :is(rect, .lid) { stroke: white; }
[tabindex]:focus-visible :is(rect, .lid) { stroke: white; stroke-width: 4; }

.lid { fill: #151d27; stroke: #8b9bb0; stroke-width: 2; }
.cover text { font-size: 13px; font-weight: 700; }

.listed .lid { fill: var(--chalk); stroke: var(--night); }
.listed text { fill: var(--night); }
.advised .lid { fill: var(--hose); }
.cover[data-flow] .lid { fill: var(--flow); }
.cover[data-flow] text { fill: var(--night); }

.rim { fill: transparent; stroke-width: 2; }
.listed .rim { stroke: var(--hose); }
[aria-pressed="true"] .rim { stroke: white; stroke-width: 4; }

.beacon { display: none; fill: var(--hose); opacity: 0.25; pointer-events: none; }
.advised .beacon { display: inline; }

@media (prefers-reduced-motion: no-preference) {
  .beacon { animation: ripple 2s ease-out infinite; }
}

@keyframes ripple {
  from { opacity: 0.5; }
  to { opacity: 0; scale: 2.2; }
}

.alarm { fill: #ffffff1a; stroke: white; stroke-width: 2; stroke-dasharray: 5 4; }

.station rect { fill: #17303f; stroke: #3f7592; }
.station text { font-size: 11px; }

/* The map is small on a phone, so the covers are drawn larger than life. */
@media (max-width: 40rem) {
  .cover > :not(.beacon) { scale: 1.4; }
}
