path {
  fill: none;
  stroke-linecap: round;
  stroke-linejoin: round;
}

.river { stroke: #132f47; stroke-width: 52; }
.lane { stroke: #222d3a; stroke-width: 27; }
.kerb { stroke: #465364; stroke-width: 45; }
.main-road { stroke: #2b3746; stroke-width: 42; }
.footpath { stroke: #1c2830; stroke-width: 16; }
.square { fill: #1c2830; }
.tree { fill: #16302a; }
.hatch { stroke: #2a2942; stroke-width: 1.5; }

.plot {
  fill: url(#hatching);
  stroke: #5d5585;
  stroke-dasharray: 4 5;
}

text {
  fill: #8494a8;
  font-size: 11.5px;
  font-style: italic;
  text-anchor: middle;
  dominant-baseline: central;
}
