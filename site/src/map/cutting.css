/* A wide, unseen stroke makes an arrow easy to hit. */
.cutter { fill: none; stroke: transparent; stroke-width: 18; stroke-linecap: round; }
.ready { cursor: pointer; }
