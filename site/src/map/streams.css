.banks, .stream { fill: none; stroke-linejoin: round; }
.banks { stroke: var(--bank); }
.edge { stroke: var(--water-edge); }
.water { stroke: var(--water); }

/* These spill past their own water, and mustn't keep the pointer from a neighbor's. */
.edge, .former-bed, .plume { pointer-events: none; }

/* A shortfall is a dry bed, where there ought to be water. */
.dry .edge { stroke: var(--drought); stroke-dasharray: 5 4; }
.dry .water { stroke: var(--dry-bed); }
.unused .edge { stroke-dasharray: 2 5; }

.unaffected:not(.dry) .water { stroke: color-mix(in srgb, var(--water) 55%, var(--open-sea)); }
.unaffected .edge { stroke-opacity: 0.45; }
.unaffected .stripe { stroke-opacity: 0.16; }
.former-bed { stroke: var(--hill); }

.chosen .edge, .stream:has(:global(.grip:is(:hover, :focus-visible))) .edge {
  stroke: var(--ink);
  filter: drop-shadow(0 0 2px var(--ink));
}

.stripe { stroke: var(--dye); }
stop { stop-color: var(--dye); }
.ripple { stroke: white; stroke-opacity: 0.4; stroke-width: 1.2; }

@media (prefers-reduced-motion: no-preference) {
  .stripe.spreading { animation: spread 1s linear backwards; }
  .plume.spreading { animation: seep 0.6s backwards; }

  /* The water only runs while it carries a new dye, so an idle page costs nothing. */
  :global(#delta:has(.spreading)) .ripple { animation: drift 3.9s ease-in-out; }
}

@keyframes drift { to { stroke-dashoffset: -180; } }
@keyframes seep { from { opacity: 0; } }
@keyframes spread { from { stroke-dasharray: 0 2; } to { stroke-dasharray: 1 2; } }
