.summary { text-align: center; }
.score b { font: bold 3rem/1.1 var(--font-heading); color: var(--primary-text); }

ul { display: grid; gap: 0.4rem; margin: 0; padding: 0; }
li { display: grid; grid-template-columns: auto 1fr auto; gap: 0.5rem; }
small { display: block; }
