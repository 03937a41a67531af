.scales { display: grid; gap: 0.6rem; }
.pan { display: grid; grid-template-columns: 1fr auto; gap: 0.15rem; }

.weight {
  grid-column: 1 / -1;
  height: 0.6rem;
  border-radius: 0.2rem;
  background: var(--primary-text);
  transition: width 0.3s;
}

/* The farm's bar is cut into its twelve links. */
.pan:first-child .weight {
  background: linear-gradient(90deg, var(--muted-foreground) 82%, transparent 0) 0 / calc(100% / 12);
}

@media (forced-colors: active) {
  .weight { forced-color-adjust: none; background: Highlight; }
  .pan:first-child .weight { background-image: linear-gradient(90deg, CanvasText 82%, transparent 0); }
}
