.stage {
  position: sticky;
  top: 0;
  display: grid;
  grid-template:
    "caption panel" 4.2rem
    "scene panel" minmax(0, 1fr)
    "history panel" calc(clamp(2.5rem, 9vh, 6rem) + 1.4rem)
    "controls contents" 2.5rem
    / minmax(0, 1fr) clamp(15rem, 20vw, 21rem);
  gap: 0.5rem;
  height: 100dvh;
  padding: 0.75rem;
  background: radial-gradient(circle at 38% 45%, #13233e, var(--night) 65%);
  color: var(--moon);
}

.caption { grid-area: caption; padding: 0.6rem 0.75rem 0; }
.caption p { margin: 0; color: var(--mist); font-size: 0.875rem; line-height: 1.35; }
.caption strong { display: block; color: var(--moon); font-size: 1.1rem; }
.history { grid-area: history; padding-inline: 0.75rem; }
.controls { grid-area: controls; align-self: center; padding-inline: 0.75rem; }
.contents { grid-area: contents; align-self: center; }
.scene { grid-area: scene; display: grid; place-items: center; container-type: size; }

.panel {
  grid-area: panel;
  display: flex;
  flex-direction: column;
  padding: 0.5rem;
  overflow-y: auto;
  scroll-padding-bottom: 2.75rem;
  border: 1px solid var(--night-line);
  border-radius: 0.8rem;
  background: var(--night-raised);
  font-size: 0.875rem;
}

.panel :global(h2) {
  display: flex;
  justify-content: space-between;
  margin: 0;
  padding: 0.5rem 0.6rem;
  color: var(--mist);
  font: 600 0.7rem var(--font-sans);
  letter-spacing: 0.07em;
  text-transform: uppercase;
}

.both-panes { display: contents; }
.switcher { display: none; }

/* Without room for both the map and the list, tabs choose between them. */
@media (width < 1100px), (height < 24rem) {
  .stage {
    grid-template:
      "caption caption" 3.3rem
      "scene scene" minmax(0, 1fr)
      "controls switcher" 2.5rem
      / minmax(0, 1fr) auto;
    gap: 0.2rem;
    padding: 0.5rem 0.6rem 0.3rem;
  }

  .caption, .controls { padding: 0; }
  .stage .caption :global(p) { font-size: 0.75rem; }
  .stage .caption :global(strong) { font-size: 0.9rem; }
  .switcher { grid-area: switcher; display: flex; margin: 0; border: 0; }
  .panel { grid-area: scene; }
  .history, .contents, .showing-map .panel, .showing-list .scene { display: none; }
}

@media (width < 1100px) and (orientation: portrait), (width < 35.5rem), (height < 17.5rem) {
  .stage { z-index: 1; order: -1; height: var(--stacked-stage); }
}

/* The stage has the window to itself, and scrolls if the map would otherwise be too small to use. */
@media (width < 35.5rem) and (height < 30rem), (height < 17.5rem) {
  .stage {
    position: fixed;
    inset: var(--turns-bar) 0 0;
    grid-template: "caption" 3.3rem "scene" minmax(11.5rem, 1fr) "controls" 2.5rem / minmax(0, 1fr);
    height: auto;
    overflow-y: auto;
  }

  .stage:not(.up), .switcher { display: none; }
}

/* A theme takes away backgrounds, and leaves the colors of shapes and dots. So the map keeps its night. */
@media (forced-colors: active) {
  .scene { forced-color-adjust: none; border-radius: 0.8rem; background: var(--night); }
}
