.sidebar {
  display: flex;
  flex-direction: column;
  gap: 0.75rem;
  height: 100%;
  padding: 0.5rem 0.75rem 0.75rem;
  overflow: auto;
  outline: none;
}

.sidebar > :global(*) { flex: none; }
.panel { display: grid; grid-template-columns: minmax(0, 1fr); gap: 0.5rem; padding: 0; }

/* The tables have to fit a narrow pane. */
.sidebar :global(table) { width: 100%; min-width: 0; table-layout: auto; }
.sidebar :global(:is(th, td, col)) { width: auto; min-width: 0; }

@media (max-width: 860px) {
  .sidebar { height: auto; }
}
