h2 { margin: 0.5rem 0 0; color: var(--dye-text); font-size: 1.2rem; overflow-wrap: anywhere; }

.surplus { color: var(--lagoon-edge); }
.short { color: var(--drought); }

.gauge {
  display: inline-flex;
  width: 3rem;
  height: 0.55rem;
  margin-inline-start: 0.5rem;
  overflow: hidden;
  border-radius: 1rem;
  background: var(--water);
}

.gauge span { background: var(--dye); }

b small { display: block; color: inherit; font-weight: normal; }
