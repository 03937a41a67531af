/* How the essay and the stage share a window. Every threshold on its size is in this sheet.

   Every window has just one of three layouts, so their conditions have to be moved together:

     beside   at least 35.5rem wide and 17.5rem tall, unless it's upright and under 1100px wide
     turns    under 17.5rem tall, or under both 35.5rem wide and 30rem tall
     on_top   all the rest

   Each gives its name in --layout, which is how layout.stet knows it. */

/* Unless the stage is beside it, the essay is one column down the middle. */
.spread { display: flex; flex-direction: column; align-items: stretch; }
.story { max-width: 40rem; margin-inline: auto; padding: 0 clamp(1.25rem, 2.6vw, 3.5rem) 20svh; }
.passage { justify-content: start; gap: 0.75rem; min-height: 60svh; padding-block: 1.1rem 4rem; }
.turns { display: none; }

/* Given room, the stage shows all its parts at once. */
.stage {
  position: sticky;
  top: 0;
  display: grid;
  grid-template:
    "caption panel" 4.2rem
    "scene panel" minmax(0, 1fr)
    "history panel" calc(clamp(2.5rem, 9vh, 6rem) + 1.4rem)
    "controls contents" 2.5rem
    / minmax(0, 1fr) clamp(15rem, 20vw, 21rem);
  gap: 0.5rem;
  padding: 0.75rem;
}

.stage .caption { grid-area: caption; padding: 0.6rem 0.75rem 0; }
.stage .scene { grid-area: scene; }
.stage .panel { grid-area: panel; }
.stage .history { grid-area: history; padding-inline: 0.75rem; }
.stage .controls { grid-area: controls; align-self: center; padding-inline: 0.75rem; }
.stage .contents { grid-area: contents; align-self: center; }
.stage .switcher { display: none; }

/* In any layout, without room for both the map and the list, tabs choose between them. */
@media (width < 1100px), (height < 24rem) {
  .stage {
    grid-template:
      "caption caption" 3.3rem
      "scene scene" minmax(0, 1fr)
      "controls switcher" 2.5rem
      / minmax(0, 1fr) auto;
    gap: 0.2rem;
    padding: 0.5rem 0.6rem 0.3rem;
  }

  .stage :is(.caption, .controls) { padding: 0; }
  .stage .caption p { font-size: 0.75rem; }
  .stage .caption strong { font-size: 0.9rem; }
  .stage .switcher { grid-area: switcher; display: flex; margin: 0; border: 0; }
  .stage .panel { grid-area: scene; }
  .stage :is(.history, .contents), .showing-map .panel, .showing-list .scene { display: none; }
}

/* The stage is beside the essay. */
@media (width >= 35.5rem) and (height >= 17.5rem) and ((orientation: landscape) or (width >= 1100px)) {
  :root { --layout: beside; }

  .spread {
    display: grid;
    /* In a narrow window the essay gives way, since the stage's controls can't. */
    grid-template-columns: min(clamp(21rem, 31vw, 34rem), 100vw - 20rem) minmax(0, 1fr);
    align-items: start;
  }

  .story { margin-inline: 0; }
  .passage { justify-content: center; gap: 1rem; min-height: 100svh; padding-block: 2rem; }
  .stage { height: 100dvh; }

  /* Side by side in so narrow an essay, the menus would cut the pages' names short. */
  @media (width < 640px) {
    .story .picker { grid-template-columns: 1fr auto; }
  }
}

/* The stage is on top, and the essay scrolls under it. */
@media (width < 35.5rem) and (height >= 30rem),
  (35.5rem <= width < 1100px) and (orientation: portrait) {
  :root { --layout: on_top; --stage-height: 55svh; }

  .stage { z-index: 1; order: -1; height: var(--stage-height); }
  .passage { scroll-margin-top: var(--stage-height); }

  /* Tab scrolls a control clear of the stage, with room for its focus ring. */
  .passage :is(button, input, select) { scroll-margin-top: calc(var(--stage-height) + 0.5rem); }
}

/* The essay and the stage take turns, under a bar of buttons. */
@media (width < 35.5rem) and (height < 30rem), (height < 17.5rem) {
  :root {
    --layout: turns;
    --bar-height: 2.5rem;
    scroll-padding-top: var(--bar-height);
    scrollbar-gutter: stable;
  }

  main { padding-top: var(--bar-height); }
  .turns { position: fixed; inset: 0 0 auto; z-index: 3; display: grid; height: var(--bar-height); }

  /* Tab leaves room under the bar for a control's focus ring. */
  .passage :is(button, input, select) { scroll-margin-top: 0.5rem; }

  /* The stage has the window to itself, and scrolls if the map would otherwise be too small to use. */
  .stage {
    position: fixed;
    inset: var(--bar-height) 0 0;
    z-index: 1;
    grid-template: "caption" 3.3rem "scene" minmax(11.5rem, 1fr) "controls" 2.5rem / minmax(0, 1fr);
    overflow-y: auto;
  }

  .stage:not(.up), .stage .switcher { display: none; }

  /* Neither a wheel nor Tab moves the reader on while the stage hides the essay. */
  :root:has(.stage-up) { overflow: hidden; }
  .stage-up article { visibility: hidden; }
}
