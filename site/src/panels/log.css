.hole { display: grid; grid-template-columns: auto 1fr; gap: 0.75rem; padding: 0.6rem 0.75rem; border-radius: 0.5rem; background: #ffffff0a; }
ul { display: grid; gap: 0.2rem; margin: 0; padding: 0; list-style: none; }
.dye { color: var(--dye); }
