.app { display: grid; grid-template: auto minmax(0, 1fr) / minmax(0, 1fr); height: 100dvh; }

header {
  display: flex;
  align-items: center;
  gap: 0.25rem 1rem;
  padding: 0.5rem 1rem;
  border-bottom: 1px solid var(--border);
}

h1 {
  margin: 0;
  display: flex;
  align-items: center;
  gap: 0.5rem;
  font-size: 1.4rem;
  white-space: nowrap;
}

h1 :global(svg) { color: var(--primary-text); }

.scene { display: grid; grid-template: auto minmax(0, 1fr) / minmax(0, 1fr); height: 100%; }

.foot {
  display: grid;
  grid-template-columns: auto minmax(0, 1fr);
  align-items: center;
  gap: 0.25rem 0.5rem;
  padding: 0.25rem 0.75rem;
}

@media (max-width: 860px) {
  .app { height: auto; }
  header { flex-wrap: wrap; }
  .scene { grid-template-rows: auto min(120vw, 62dvh); height: auto; }
  .foot { grid-template-columns: minmax(0, 1fr); justify-items: center; }
}
