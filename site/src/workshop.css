.tools { display: grid; gap: 0.5rem; }
.picker { display: grid; grid-template-columns: 1fr auto 1fr; gap: 0.4rem; align-items: center; }
.picker select { width: 100%; min-width: 0; }
.picker button { grid-column: 1 / -1; width: 100%; margin: 0; }
.notice { min-height: 2.9em; color: var(--muted-foreground); font-size: 0.82rem; }
