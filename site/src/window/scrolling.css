.passage {
  position: relative;
  display: flex;
  flex-direction: column;
  outline: none;
  opacity: 0.45;
  transition: opacity 0.4s;
}

.current { opacity: 1; }

.onward {
  align-self: start;
  display: flex;
  gap: 0.35rem;
  align-items: center;
  font: 600 0.9rem var(--font-sans);
  text-align: start;
  white-space: normal;
}

/* These are for a keyboard, and only show while they have the focus. */
.shortcut { position: absolute; top: 0.5rem; right: 0.5rem; z-index: 1; }
.shortcut:not(:focus) { clip-path: inset(50%); }

nav { display: flex; justify-content: space-between; }

nav button {
  display: grid;
  place-items: center;
  width: 1.65rem;
  height: 1.65rem;
  border-radius: 50%;
  color: var(--mist);
  font-size: 0.78rem;
}

nav button:hover { background: var(--night-line); }
nav button[aria-current="true"] { background: var(--lantern); color: var(--night); font-weight: 700; }
