.turns { place-items: center; background: var(--night); }
button { min-width: 5.5rem; }
