.spread {
  display: grid;
  grid-template-columns: clamp(21rem, 31vw, 34rem) minmax(0, 1fr);
  align-items: start;
}

.story { padding: 0 clamp(1.25rem, 2.6vw, 3.5rem) 20svh; }

@media (width < 1100px) and (orientation: portrait) {
  .spread { display: flex; flex-direction: column; align-items: stretch; }
  .story { max-width: 40rem; margin-inline: auto; }
}
