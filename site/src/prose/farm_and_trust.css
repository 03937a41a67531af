h3 { margin: 1rem 0 0; font-size: 1.3em; line-height: 1.1; }
.settings { display: grid; gap: 0.6rem; }
label { margin: 0; font-size: inherit; }
.owner { display: flex; flex-wrap: wrap; gap: 0.25rem 1rem; align-items: center; justify-content: space-between; }
.owner select { width: auto; }

/* This line's words change, and it keeps its height so that the essay doesn't shift. */
.effect { min-height: 4.4em; color: var(--muted-foreground); font-size: 0.82rem; }
.landing { min-height: 2.9em; }

fieldset { min-width: 0; margin: 0; padding: 0; border: 0; }
legend { display: flex; gap: 0.35rem; align-items: center; margin-bottom: 0.3rem; padding: 0; font-size: inherit; }
.pages { display: grid; grid-template-columns: repeat(auto-fill, minmax(7rem, 1fr)); }
.pages label { padding-block: 0.3rem; }
