svg { display: block; width: 100%; overflow: visible; }

path {
  fill: color-mix(in srgb, var(--dye) 35%, transparent);
  stroke: var(--dye);
  stroke-width: 1.5px;
  stroke-linejoin: round;
  vector-effect: non-scaling-stroke;
}

.guide {
  --dye: #c9d6cc;
  display: grid;
  grid-template-columns: repeat(3, 1fr);
  gap: 0.75rem;
  margin: 0;
  padding: 0;
  list-style: none;
  font-size: 0.8rem;
}

.guide b { display: block; margin-top: 0.25rem; }

.trace { display: grid; gap: 0.4rem; padding: 0.6rem 0.75rem; border-radius: 0.5rem; background: #ffffff0a; }
header { display: flex; justify-content: space-between; align-items: baseline; }
.poured { color: var(--dye); }
.slowed { text-wrap: balance; }

figure { position: relative; margin: 0; }
figcaption { position: absolute; top: 0; right: 0; margin: 0; font-size: 0.8rem; color: var(--foreground); }

/* There's a faint line at every ten seconds. */
figure svg {
  border-bottom: 1px solid #ffffff30;
  background: linear-gradient(90deg, #ffffff20 1px, transparent 0) 0 100% / calc(100% / 6) 50% repeat-x;
}

/* A label is centered on its time, but those at the ends keep within the drawing's width. */
.axis { position: relative; height: 1.1rem; font-size: 0.75rem; white-space: nowrap; }
.axis span { position: absolute; translate: -50%; }
.axis span:first-child { translate: 0; }
.axis span:last-child { translate: -100%; }
