span { position: absolute; font-size: clamp(9px, 0.72 * var(--cell), 15px); font-weight: bold; }

.hole-number {
  translate: -50% -50%;
  width: 1.6em;
  line-height: 1.6;
  border-radius: 50%;
  text-align: center;
  color: #2a1c0e;
  background: #f0dfbe;
}

/* A pin's point is on its cell. */
.junction-pin {
  display: grid;
  justify-items: center;
  translate: -50% -100%;
  line-height: 1.1;
  filter: drop-shadow(0 0 1px black) drop-shadow(0 0 1px black) drop-shadow(0 1px 1px black);
}

.junction-pin :global(svg) { width: 2em; height: 2em; margin-bottom: -0.15em; fill: #0d1712d0; }

/* At the top of the meadow there's no room above it, so it's turned over. */
.hanging { translate: -50% 0; }
.hanging :global(svg) { order: -1; rotate: 180deg; margin: -0.15em 0 0; }

/* A junction's name hangs from its ring. */
.junction {
  width: max-content;
  translate: -50% calc(3 * var(--cell) - 25%);
  padding: 0.1em 0.6em;
  border-radius: 1em;
  color: white;
  background: #0d1712d0;
}
