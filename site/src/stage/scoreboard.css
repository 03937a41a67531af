.scores { margin: 0; padding: 0; list-style: none; container-type: inline-size; }
.ranked { animation: unveil 0.7s; }

@keyframes unveil {
  from { opacity: 0; }
}

.summary {
  display: grid;
  grid-template-columns: 1.6rem 1fr auto auto;
  gap: 0.15rem 0.25rem;
  align-items: center;
  width: 100%;
  padding: clamp(0.2rem, 2.4vh - 0.85rem, 0.6rem) 0.4rem;
  padding-inline-start: 0.6rem;
  border-radius: 0.5rem;
  line-height: 1.25;
  text-align: start;
  font-variant-numeric: tabular-nums;
}

@media (hover: hover) {
  .summary:hover { background: #ffffff0d; }
}

.open { border-radius: 0.5rem; background: var(--night-line); }
.place { color: var(--mist); }
.title { position: relative; display: flex; gap: 0.3rem; align-items: center; }
.title :global(svg) { color: var(--jump); }
.points { color: var(--lantern); }

.track {
  position: relative;
  grid-column: 2 / 4;
  height: 4px;
  border-radius: 2px;
  background: #ffffff12;
}

.bar {
  display: block;
  height: 100%;
  border-radius: inherit;
  background: var(--lantern);
  transition: width 0.5s;
}

.tick {
  position: absolute;
  top: -2px;
  width: 2px;
  height: 8px;
  background: var(--moon);
  transition: left 0.5s;
}

.remark {
  margin: 0;
  padding: 0 0.6rem 0.3rem;
  color: var(--mist);
  font-size: 0.75rem;
  line-height: 1.35;
}

.farm-loss { padding-block: 0.4rem; color: var(--alarm); }

.marks { position: relative; color: var(--calm); font-size: 0.75rem; white-space: nowrap; }
.signs { display: flex; text-align: end; }
.gain { min-width: 3em; }
.move { min-width: 2.6em; }
.down { color: var(--alarm); }

/* The points stay in their column, over the total, so the marks go between them and the name. */
.with-marks { grid-template-columns: 1.6rem 1fr auto 2.4em auto; }
.with-marks .marks { grid-area: 1 / 3; }
.with-marks .points { text-align: end; }
.with-marks .track { grid-column: 2 / 5; }

/* Where that would squeeze a name, they go under the points, beside a shorter bar. */
@container (width < 16.5rem) {
  .with-marks { grid-template-columns: 1.6rem 1fr auto auto; row-gap: 0; }
  .with-marks .marks { grid-area: 2 / 3; line-height: 1; }
  .with-marks .track { grid-area: 2 / 2; }
}

.total {
  position: sticky;
  bottom: -0.5rem;
  display: flex;
  justify-content: space-between;
  margin: auto 0 -0.5rem;
  padding: 0.55rem 1.5rem 0.55rem 2.45rem;
  background: var(--night-raised);
  border-top: 1px solid var(--night-line);
}

@media (forced-colors: active) {
  .bar { background: Highlight; }
  .tick { background: CanvasText; outline: 1px solid Canvas; }
}
