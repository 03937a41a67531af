.turns { display: none; }

@media (width < 35.5rem) and (height < 30rem), (height < 17.5rem) {
  .turns {
    position: fixed;
    inset: 0 0 auto;
    z-index: 3;
    display: grid;
    place-items: center;
    height: var(--turns-bar);
    background: var(--night);
  }

  button { min-width: 5.5rem; }
}
