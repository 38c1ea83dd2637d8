/* There's room for two lines, so that a sum which grows in a drag doesn't resize the map. */
.sum {
  display: flex;
  flex-wrap: wrap;
  align-items: baseline;
  justify-content: center;
  gap: 0 0.4rem;
  align-content: center;
  max-width: none;
  min-height: 2.75rem;
  margin: 0;
  line-height: 1.2;
}

b { font: 700 1.125rem/1.2 var(--font-heading); }

.surplus { color: var(--lagoon-edge); }
.short { color: var(--drought); }
