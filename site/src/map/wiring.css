.wire {
  fill: none;
  stroke: var(--calm);
  stroke-width: 3.5;
  stroke-dasharray: 2 8;
  stroke-linecap: round;
  pointer-events: none;
}
