.closing {
  display: grid;
  grid-template-columns: minmax(0, 1fr);
  gap: 1.25rem;
  max-width: 66rem;
  margin-inline: auto;
  padding: 5rem 1.25rem;
}

.lessons {
  display: grid;
  grid-template-columns: repeat(auto-fit, minmax(15rem, 1fr));
  gap: 1rem 2.5rem;
  margin-bottom: 1rem;
}

.comparison { font: 0.9rem var(--font-sans); }
.comparison :global(:is(table, tr, th, td)) { background-color: var(--paper); }

.tally { display: inline-grid; grid-template-columns: auto 2rem; gap: 0.4rem; place-items: center; }
.blot { aspect-ratio: 1; margin-block: -0.5rem; border-radius: 50%; background: #e9a23b; }

@media (forced-colors: active) {
  .blot { background: Highlight; }
}
