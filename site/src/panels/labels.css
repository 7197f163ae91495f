.label {
  --inward: calc(3.4 * var(--cell));
  position: absolute;
  display: block;
  width: max-content;
  white-space: normal;
  text-align: center;
  translate: -50% calc(-50% + var(--inward));
  transition: translate 1s;
  padding: 0.1em 0.6em;
  border-radius: 1em;
  font-size: clamp(9px, 0.72 * var(--cell), 15px);
  color: #d5e2d8;
  background: #0d1712d0;
}

.label.spring { translate: -50% calc(-50% - var(--inward)); }
.label b { color: white; font-size: 1.1em; }

/* The labels move out of the way of the channels, once those can be seen. */
.label.aside { --inward: calc(-3.4 * var(--cell)); }

/* On a small map a name goes above its gauge, to save room. This goes by the width of the map
   itself, which a short screen also makes narrow. */
@container (max-width: 40rem) {
  .label { padding: 0.2em 0.3em; border-radius: 0.5em; line-height: 1.1; }
  .label b { display: block; }
}
