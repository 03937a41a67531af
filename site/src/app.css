.spread {
  display: grid;
  /* In a narrow window the essay gives way, since the stage's controls can't. */
  grid-template-columns: min(clamp(21rem, 31vw, 34rem), 100vw - 20rem) minmax(0, 1fr);
  align-items: start;
}

.story { padding: 0 clamp(1.25rem, 2.6vw, 3.5rem) 20svh; }

@media (width < 1100px) and (orientation: portrait), (width < 35.5rem), (height < 17.5rem) {
  .spread { display: flex; flex-direction: column; align-items: stretch; }
  .story { max-width: 40rem; margin-inline: auto; }
}
