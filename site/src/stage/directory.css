.directory { margin: 0; padding: 0; list-style: none; }

button {
  display: grid;
  grid-template-columns: auto 1fr auto;
  gap: 0.7rem;
  align-items: center;
  width: 100%;
  padding: clamp(0.25rem, 4vh - 1.4rem, 0.8rem) 0.6rem;
  border-radius: 0.5rem;
  line-height: 1.25;
  text-align: start;
}

button:hover { background: var(--night-line); }
button[aria-pressed="true"] { background: var(--moon); color: var(--night); }
strong { font-weight: 600; }
small { display: block; color: inherit; font-size: 0.78rem; opacity: 0.72; }

@media (forced-colors: active) {
  button[aria-pressed="true"] { forced-color-adjust: none; background: Highlight; color: HighlightText; }
}
