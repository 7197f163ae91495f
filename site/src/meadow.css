.meadow { grid-area: meadow; position: relative; container-type: size; overflow: hidden; }
canvas { position: absolute; inset: 0; width: 100%; height: 100%; touch-action: pan-y; }
canvas.drawing { touch-action: none; }
.no-gpu { position: absolute; inset: 45% 2rem auto; }

/* This box covers the meadow's 56 by 40 cells, wherever the camera has put them. */
.map {
  --cell: min(100cqw / 56, 100cqh / 40);
  position: absolute;
  inset: 0;
  margin: auto;
  width: calc(56 * var(--cell));
  height: calc(40 * var(--cell));
  container-type: inline-size;
  pointer-events: none;
}
