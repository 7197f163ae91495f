ul { display: grid; gap: 0.4rem; margin: 0; padding: 0; list-style: none; }

.choice {
  display: grid;
  grid-template-columns: 1fr auto;
  align-items: center;
  width: 100%;
  padding: 0.5rem 0.75rem;
  border: 1px solid var(--border);
  border-radius: var(--radius);
  text-align: start;
}

.choice:hover { background: #ffffff1c; }
.choice[aria-current=true] { border-color: var(--primary-text); }
.choice small { grid-column: 1 / -1; }
