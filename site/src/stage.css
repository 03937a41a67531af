.stage {
  position: sticky;
  top: 0;
  display: grid;
  grid-template: minmax(0, 1fr) / minmax(0, 1fr) clamp(16rem, 21vw, 21rem);
  gap: 0.5rem;
  height: 100dvh;
  padding: 0.75rem;
  background: radial-gradient(circle at 38% 45%, #13233e, var(--night) 65%);
  color: var(--moon);
}

.scene { display: grid; place-items: center; container-type: size; }

.panel {
  align-self: center;
  max-height: 100%;
  padding: 0.5rem;
  overflow-y: auto;
  border: 1px solid var(--night-line);
  border-radius: 0.8rem;
  background: var(--night-raised);
  font-size: 0.875rem;
}

.panel :global(h2) {
  display: flex;
  justify-content: space-between;
  margin: 0;
  padding: 0.5rem 0.6rem;
  color: var(--mist);
  font: 600 0.7rem var(--font-sans);
  letter-spacing: 0.07em;
  text-transform: uppercase;
}
