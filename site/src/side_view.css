.side-view {
  margin: 0;
  border-top: 1px solid var(--line);
}

svg { display: block; width: 100%; }
text { fill: var(--faint); font-size: 12px; text-anchor: middle; }
.caption { font-style: italic; text-anchor: start; }

.earth { fill: #1d1b1c; }
.surface { stroke: #4b5868; stroke-width: 2; }

.run { stroke: var(--pipe); stroke-width: 6; stroke-linecap: round; }
.run[data-state="suspect"] { stroke: var(--suspect); stroke-width: 9; }
.run[data-state="backed_up"] { stroke: var(--backup); }
.run[data-state="clear"] { stroke: var(--free); }
.run[data-state="jetted"] { stroke: none; }

/* A round end would overlap the jetted metres. */
.jetted { stroke: var(--jetted); stroke-width: 11; }
.has-jets .run { stroke-linecap: butt; }

.wall { fill: var(--night); stroke: #4b5868; }
.flood { fill: var(--backup); opacity: 0.65; }
.top { fill: #8b9bb0; }
.listed .top { fill: var(--hose); }
.listed text { fill: var(--chalk); font-weight: 700; }
.roof { fill: #17303f; stroke: #3f7592; stroke-linejoin: round; }
.full .roof { fill: var(--backup); stroke: #ffd0d7; }

.reached rect { fill: var(--hose); opacity: 0.08; }
.reached path { fill: none; stroke: var(--hose); stroke-width: 2; }
.reached text { fill: var(--hose); }

@media (max-width: 40rem) {
  svg { overflow: visible; }
  text { font-size: 26px; }
  .reached text { translate: 0 14px; }
  .caption { display: none; }
}
