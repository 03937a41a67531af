.closing {
  display: grid;
  grid-template-columns: minmax(0, 1fr);
  gap: 1.25rem;
  max-width: 66rem;
  margin-inline: auto;
  padding: 5rem 1.25rem;
}

.lessons {
  display: grid;
  grid-template-columns: repeat(auto-fit, minmax(15rem, 1fr));
  gap: 1rem 2.5rem;
  margin-bottom: 1rem;
}

.comparison { font: 0.9rem var(--font-sans); }
