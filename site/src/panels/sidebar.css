.sidebar { display: flex; flex-direction: column; gap: 0.75rem; height: 100%; padding: 0.5rem 0.75rem 0.75rem; overflow: auto; outline: none; }
.sidebar > :global(*) { flex: none; }
.panel { display: grid; grid-template-columns: minmax(0, 1fr); gap: 0.5rem; padding: 0; }
