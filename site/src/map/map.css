/* The map is as large as fits in its container, and keeps the shape of its viewBox. */
.map {
  position: relative;
  width: min(100cqw, 100cqh * 760 / 700);
  user-select: none;
}

.map > svg {
  position: relative;
  display: block;
  width: 100%;
  overflow: visible;
}

.site { cursor: pointer; outline: none; }
.editable { touch-action: none; }
.editable .site:not(.site-farm) { cursor: grab; }
.reach { fill: transparent; }

/* The farm's two drawings have halos and discs too. */
:global(.halo) {
  fill: var(--lantern);
  fill-opacity: 0.09;
  stroke: var(--lantern);
  stroke-opacity: 0.28;
  transition: r 0.5s;
}

:global(.disc) {
  fill: #203556;
  stroke: #6f8bb8;
  stroke-width: 1.5;
  transition: fill 0.2s;
}

.dead-end :global(.halo) { stroke: var(--alarm); stroke-opacity: 1; stroke-width: 2.5; }
.aimed-at :global(.halo) { stroke: var(--calm); stroke-opacity: 1; stroke-width: 3; }
.emblem { color: var(--moon); font-size: 22px; }
.trust-mark { color: var(--night); font-size: 30px; }
.trust-mark :global(svg) { fill: var(--jump); }
.site:hover :global(.disc) { stroke: var(--moon); }
.site:focus-visible :global(.halo) { stroke: var(--moon); stroke-opacity: 1; stroke-width: 3; }
.site[aria-pressed="true"] :global(.disc) { fill: var(--moon); stroke: var(--moon); }
.site[aria-pressed="true"] .emblem { color: var(--night); }

text {
  fill: var(--moon);
  font-size: 18px;
  text-anchor: middle;
  paint-order: stroke;
  stroke: var(--night);
  stroke-width: 6;
  stroke-linejoin: round;
  transition: translate 0.5s;
}

tspan { fill: var(--lantern); font-weight: 700; }

@container (width < 520px) or (height < 460px) {
  text { font-size: 23px; }
}
