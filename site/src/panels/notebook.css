aside {
  grid-area: notebook;
  display: flex;
  flex-direction: column;
  min-height: 0;
  border-left: 1px solid var(--border);
  font-variant-numeric: tabular-nums;
}

header { display: flex; align-items: center; gap: 0.25rem; padding: 1rem 1rem 0.75rem; }
hgroup { flex: 1; }
h1 { font-size: 1.4rem; }
h1 em { color: #62ff2e; text-shadow: 0 0 0.7em #62ff2e80; }

.pages { flex: 1; display: grid; align-content: start; gap: 0.75rem; padding: 0 1rem 1rem; overflow-y: auto; }
footer { display: grid; padding: 0.75rem 1rem 1rem; }
