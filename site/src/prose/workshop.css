.tools { display: grid; gap: 0.5rem; }
.picker { display: grid; grid-template-columns: 1fr auto 1fr; gap: 0.4rem; align-items: center; }
.picker select { width: 100%; min-width: 0; }
.picker button { grid-column: 1 / -1; width: 100%; margin: 0; }
.notice { min-height: 2.9em; color: var(--muted-foreground); font-size: 0.82rem; }

.challenges { display: grid; gap: 0.5rem; margin: 0; padding: 0; font: 0.88rem / 1.35 var(--font-sans); }
.challenges li { display: grid; grid-template-columns: auto 1fr; gap: 0.6rem; margin: 0; }
.solved { color: light-dark(#17703a, var(--calm)); }
