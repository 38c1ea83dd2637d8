.map {
  position: relative;
  display: grid;
  grid-template: minmax(0, 1fr) / minmax(0, 1fr);
  overflow: hidden;
  background: var(--land);
  color: var(--ink);
}

#delta { overflow: visible; user-select: none; }
#delta.previewing { touch-action: none; }

.key path { stroke: var(--water); }

.key text {
  fill: var(--ink);
  stroke: var(--land);
  stroke-width: 12;
  stroke-linejoin: round;
  paint-order: stroke;
  font: italic 19px var(--font-heading);
}

.notice {
  place-self: center;
  display: grid;
  justify-items: center;
  gap: 0.75rem;
  max-width: 38rem;
  max-height: 100%;
  overflow: auto;
  padding: 1.5rem;
  text-align: center;
  overflow-wrap: anywhere;
}

.notice :global(svg) { width: 3rem; height: 3rem; color: var(--water-edge); }
.notice > * { margin: 0; }
.notice h2 { font-size: 1.6rem; }
.notice ul { margin: 0; padding: 0; list-style: none; text-align: start; }
.whirlpool h2, .whirlpool :global(svg) { color: var(--drought); }

.left-out {
  position: absolute;
  top: 0.75rem;
  left: 0.75rem;
  padding: 0.3rem 0.75rem;
  border-radius: var(--radius);
  background: var(--dry-bed);
  color: var(--drought);
  font-size: 0.85rem;
}
