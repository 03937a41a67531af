.receipt {
  padding: 0.1rem 1.5rem 0.55rem 0.6rem;
  font-size: 0.82rem;
  font-variant-numeric: tabular-nums;
}

ul, p { margin: 0; padding: 0; list-style: none; }
li, .sum { display: flex; gap: 0.5rem; justify-content: space-between; padding-block: 0.1rem; }
small { color: #b4c4dc; font-size: 0.72rem; white-space: nowrap; }
.jumps { color: var(--jump); }
.sum { margin-top: 0.2rem; border-top: 1px dashed #6f8bb8; }
.sum strong { color: var(--lantern); }
