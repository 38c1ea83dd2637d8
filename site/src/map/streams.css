path { fill: none; stroke-linejoin: round; }
.banks { stroke: var(--bank); }
.edge { stroke: var(--water-edge); }
.water { stroke: var(--water); }

/* A shortfall is a dry bed, where there ought to be water. */
.dry .edge { stroke: var(--drought); stroke-dasharray: 5 4; }
.dry .water { stroke: var(--dry-bed); }
