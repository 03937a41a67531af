h3 { margin: 1rem 0 0; font-size: 1.3em; line-height: 1.1; }
.settings { display: grid; gap: 0.6rem; }
label { margin: 0; font-size: inherit; }
.owner { display: flex; flex-wrap: wrap; gap: 0.25rem 1rem; align-items: center; justify-content: space-between; }
.owner select { width: auto; }

/* This line's words change, and it keeps its height so that the essay doesn't shift. */
.effect { min-height: 4.4em; color: var(--muted-foreground); font-size: 0.82rem; }
