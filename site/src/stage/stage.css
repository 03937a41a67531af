/* window/layouts.css puts the stage and its parts in their places. */
.stage {
  background: radial-gradient(circle at 38% 45%, #13233e, var(--night) 65%);
  color: var(--moon);
}

.caption p { margin: 0; color: var(--mist); font-size: 0.875rem; line-height: 1.35; }
.caption strong { display: block; color: var(--moon); font-size: 1.1rem; }
.scene { display: grid; place-items: center; container-type: size; }

.panel {
  display: flex;
  flex-direction: column;
  padding: 0.5rem;
  overflow-y: auto;
  scroll-padding-bottom: 2.75rem;
  border: 1px solid var(--night-line);
  border-radius: 0.8rem;
  background: var(--night-raised);
  font-size: 0.875rem;
}

.panel :global(h2) {
  display: flex;
  justify-content: space-between;
  margin: 0;
  padding: 0.5rem 0.6rem;
  color: var(--mist);
  font: 600 0.7rem var(--font-sans);
  letter-spacing: 0.07em;
  text-transform: uppercase;
}

.both-panes { display: contents; }

/* A theme takes away backgrounds, and leaves the colors of shapes and dots. So the map keeps its night. */
@media (forced-colors: active) {
  .scene { forced-color-adjust: none; border-radius: 0.8rem; background: var(--night); }
}
