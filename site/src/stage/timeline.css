.timeline { display: grid; grid-template-rows: auto minmax(0, 1fr); height: 100%; margin: 0; }
figcaption { margin: 0 0 0.3rem; color: var(--mist); font-size: 0.72rem; }

svg {
  display: block;
  width: 100%;
  height: 100%;
  overflow: visible;
  border-bottom: 1px solid var(--night-line);
}

path {
  fill: none;
  stroke: var(--lantern);
  stroke-opacity: 0.5;
  stroke-width: 1.3;
  stroke-linecap: round;
  stroke-linejoin: round;
  vector-effect: non-scaling-stroke;
}

.marked { stroke: var(--moon); stroke-opacity: 1; stroke-width: 2.2; }

/* Like the map, the chart keeps its night. */
@media (forced-colors: active) {
  svg { forced-color-adjust: none; background: var(--night); box-shadow: 0 0 0 4px var(--night); }
}
