.outcome {
  --tone: var(--lantern);
  margin: 0;
  padding-inline-start: 0.75rem;
  border-inline-start: 3px solid var(--tone);
  color: var(--mist);
  font-size: 0.875rem;
  line-height: 1.35;
}

.settled { --tone: var(--calm); }
.oscillating { --tone: var(--alarm); }
.outcome strong { display: block; color: var(--tone); font-size: 1.1rem; }

.playback { display: flex; gap: 0.35rem; align-items: center; }

button {
  border-color: var(--night-line);
  border-radius: 50%;
  background: var(--night-raised);
  color: var(--moon);
}

button:hover { background: var(--night-line); }

.clicks {
  margin-inline-start: 0.4rem;
  color: var(--mist);
  font-size: 0.8rem;
  font-variant-numeric: tabular-nums;
}
