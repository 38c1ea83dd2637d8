.totals {
  display: flex;
  flex-wrap: wrap;
  justify-content: center;
  gap: 0 0.7rem;
  max-width: none;
  margin: 0;
  padding: 0.5rem 0.75rem;
}

b { font: 700 1.2rem var(--font-heading); }

.surplus { color: var(--lagoon-edge); }
.short { color: var(--drought); }
