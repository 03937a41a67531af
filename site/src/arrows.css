marker { fill: var(--mist); }
#lit-arrowhead { fill: var(--moon); }

.line {
  fill: none;
  stroke: #7f9ccb;
  stroke-opacity: 0.55;
  marker-end: url(#arrowhead);
  transition: d 0.5s, stroke-width 0.5s;
}

.lit .line { stroke: var(--moon); stroke-opacity: 0.85; marker-end: url(#lit-arrowhead); }
.from-farm .line { marker-end: none; }

.severed { fill: none; stroke: var(--alarm); stroke-width: 1.3; stroke-linecap: round; }

rect { fill: var(--moon); }
text { fill: var(--night); font-size: 17px; font-weight: 700; text-anchor: middle; }
