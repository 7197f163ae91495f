/* This box covers the meadow's 56 by 40 cells, wherever the camera has put them. */
.pins {
  --cell: min(100cqw / 56, 100cqh / 40);
  --inward: calc(3.4 * var(--cell));
  position: absolute;
  inset: 0;
  margin: auto;
  width: calc(56 * var(--cell));
  height: calc(40 * var(--cell));
  container-type: inline-size;
  pointer-events: none;
}

/* The labels move out of the way of the channels, once those can be seen. */
.aside { --inward: calc(-3.4 * var(--cell)); }

.pin {
  position: absolute;
  display: block;
  width: max-content;
  white-space: normal;
  text-align: center;
  translate: -50% calc(-50% + var(--inward));
  transition: translate 1s;
  padding: 0.1em 0.6em;
  border-radius: 1em;
  font-size: clamp(9px, 0.72 * var(--cell), 15px);
  color: #d5e2d8;
  background: #0d1712d0;
}

.pin.spring { translate: -50% calc(-50% - var(--inward)); }
.pin b { color: white; font-size: 1.1em; }

.cursor { position: absolute; display: flex; translate: -50% -50%; padding: 2px; border-radius: 50%; color: white; background: #0d1712d0; }
.cursor:not(:focus) { opacity: 0; }

/* On a small map a name goes above its gauge, to save room. This goes by the width of the map
   itself, which a short screen also makes narrow. */
@container (max-width: 40rem) {
  .pin { padding: 0.2em 0.3em; border-radius: 0.5em; line-height: 1.1; }
  .pin b { display: block; }
}
