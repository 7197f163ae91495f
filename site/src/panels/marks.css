ul { display: grid; gap: 0.25rem; margin: 0; padding: 0; }
li { display: grid; grid-template-columns: 1fr 9rem auto; align-items: center; gap: 0.25rem; }
