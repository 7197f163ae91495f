.meadow { grid-area: meadow; position: relative; container-type: size; overflow: hidden; }
canvas { position: absolute; inset: 0; width: 100%; height: 100%; touch-action: pan-y; }
canvas.drawing { touch-action: none; }
.no-gpu { position: absolute; inset: 45% 2rem auto; }
