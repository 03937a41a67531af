canvas {
  position: absolute;
  inset: 0;
  width: 100%;
  height: 100%;
  pointer-events: none;
}

/* A crowd passes behind the pages, but one wanderer would be lost there. */
.lone { z-index: 1; }
