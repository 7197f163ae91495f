span { position: absolute; font-size: clamp(9px, 0.72 * var(--cell), 15px); font-weight: bold; }

/* A number stands on the northwest rim of its hole. */
.hole-number {
  translate: calc(-50% - 2.3 * var(--cell)) calc(-50% - 2.3 * var(--cell));
  width: 1.6em;
  line-height: 1.6;
  border-radius: 50%;
  text-align: center;
  color: #2a1c0e;
  background: #f0dfbe;
}
