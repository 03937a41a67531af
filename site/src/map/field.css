rect.field, rect.disc { stroke: var(--farm); stroke-opacity: 0.9; }
:global(.arrow) path.lane { stroke: var(--farm); stroke-opacity: 0.9; marker-end: url(#lane-arrowhead); }
.lane-arrowhead { fill: var(--farm); }
