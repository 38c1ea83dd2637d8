text { fill: var(--ink); text-anchor: middle; }
.name { font: 600 21px var(--font-heading); }
.amount { font: 18px var(--font-sans); }
.caption { font: italic 17px var(--font-heading); }

[data-site] { outline: none; }
[data-site]:focus-visible { outline: 3px solid var(--ink); outline-offset: 3px; }

/* A halo keeps a label clear where a channel passes behind it. */
.income text, .fork text, .lagoon .name, .shortfall .name {
  stroke: var(--land);
  stroke-width: 4;
  stroke-linejoin: round;
  paint-order: stroke;
}

/* The pointer goes through these labels to the water that shows behind them. */
:global(.on-water) :is(.income text, .fork text, .lagoon .name, .shortfall .name) {
  pointer-events: none;
}

.spending text { text-anchor: start; }
.spending .name { font-style: italic; }

.pool { fill: var(--water); stroke: var(--water-edge); stroke-width: 1.5; }
.lagoon .pool { fill: var(--lagoon); stroke: var(--lagoon-edge); }
.shortfall .pool { fill: var(--dry-bed); stroke: var(--drought); stroke-dasharray: 5 4; }
.lagoon .amount, .shortfall .amount { font-weight: 700; }
.lagoon .name, .shortfall .name { font-size: 19px; }
.lagoon .name { fill: var(--lagoon-edge); }
.shortfall text { fill: var(--drought); }
.emptied .pool { fill: var(--land); stroke-dasharray: 2 5; }

.change { fill: var(--lagoon-edge); font: 700 18px var(--font-sans); }
.change.less { fill: var(--drought); }

.weir { fill: var(--timber); stroke: var(--land); stroke-width: 1.5; }

.spring { cursor: pointer; }
.spring:hover .drop { scale: 1.3; }
.drop { fill: var(--dye); stroke: white; stroke-width: 1.5; transition: scale 0.15s; }
.dyed .drop { fill: white; }
.stain { fill: var(--dye); stroke: var(--dye); stroke-width: 2; }
:global(.previewing:has(.unaffected)) .stain { opacity: 0.4; }
.share { fill: var(--dye-text); font: 600 16px var(--font-sans); }

@media (prefers-reduced-motion: no-preference) {
  .dyed.spreading .drop { animation: fall 0.25s ease-in; }
  .spreading .stain { animation: bloom 0.4s 0.2s ease-out backwards; }
  .share.spreading { animation: appear 0.6s backwards; }
}

@keyframes fall { from { translate: 0 -60px; fill: var(--dye); } 90% { fill: var(--dye); } }
@keyframes bloom { from { scale: 0; } }
@keyframes appear { from { fill-opacity: 0; } }
