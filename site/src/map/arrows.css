marker { fill: var(--mist); }
#lit-arrowhead { fill: var(--moon); }

.line {
  fill: none;
  stroke: #7f9ccb;
  stroke-opacity: 0.7;
  marker-end: url(#arrowhead);
  transition: d 0.5s, stroke-width 0.5s;
}

.lit .line { stroke: var(--moon); stroke-opacity: 0.85; marker-end: url(#lit-arrowhead); }
.added .line { stroke: var(--calm); stroke-opacity: 0.9; }

/* The arrow that a click would cut lights up while the pointer is within reach of any. */
.arrow:has(~ :global(.cutters:hover)) .aimed-at { stroke: var(--alarm); stroke-opacity: 1; stroke-dasharray: 7 5; }

.severed { fill: none; stroke: var(--alarm); stroke-width: 1.3; stroke-linecap: round; }

rect, text { pointer-events: none; }
rect { fill: var(--moon); }
text { fill: var(--night); font-size: 17px; font-weight: 700; text-anchor: middle; }
