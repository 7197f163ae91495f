.toolbar {
  grid-area: toolbar;
  display: flex;
  flex-wrap: wrap;
  justify-content: center;
  gap: 0.25rem 1.25rem;
  padding: 0.5rem;
}

.hint { flex-basis: 100%; text-align: center; color: #cfe8c4; }
[role=group] { display: flex; gap: 2px; }

.tool {
  flex-direction: column;
  gap: 2px;
  height: auto;
  min-width: 3.25rem;
  padding: 0.4rem 0.5rem;
  font-size: 0.75rem;
}

.tool :global(svg) { width: 1.5rem; height: 1.5rem; }
.tool[aria-pressed=true]:enabled { background: #ffffff1c; box-shadow: inset 0 0 0 1.5px #ffffffa0; }
.tool span { display: flex; }
.flask { color: var(--dye); }
.tool:enabled .flask :global(svg) { fill: color-mix(in srgb, var(--dye) 55%, transparent); }
