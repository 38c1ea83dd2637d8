text { fill: var(--ink); text-anchor: middle; }
.name { font: 600 19px var(--font-heading); }
.amount { font: 16px var(--font-sans); }
.caption { font: italic 15px var(--font-heading); }

/* A halo keeps a label clear where a channel passes behind it. */
.income text, .fork text { stroke: var(--land); stroke-width: 4; stroke-linejoin: round; paint-order: stroke; }

.spending text { text-anchor: start; }
.spending .name { font-style: italic; }

.pool { fill: var(--water); stroke: var(--water-edge); stroke-width: 1.5; }
.lagoon .pool { fill: var(--lagoon); stroke: var(--lagoon-edge); }
.shortfall .pool { fill: var(--dry-bed); stroke: var(--drought); stroke-dasharray: 5 4; }
.lagoon .amount, .shortfall .amount { font-weight: 700; }
.shortfall text { fill: var(--drought); }

.weir { fill: var(--ink); stroke: var(--land); stroke-width: 1.5; }
