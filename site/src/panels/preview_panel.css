.preview { display: grid; gap: 0.6rem; padding-block: 0.5rem; }
.preview p, h2 { margin: 0; }
h2 { font-size: 1.35rem; overflow-wrap: anywhere; }
.period { white-space: nowrap; }
.warning { font-weight: 600; overflow-wrap: anywhere; }
.changes { flex: none; }
.rule, .rule-for-words { font-size: 0.875rem; }

/* Here the panel is below the map, so the warning comes up into sight during a drag. */
@media (max-width: 860px) {
  :global(body:has(.grips.held)) .warning { position: fixed; inset: auto 0.75rem 0.5rem; }
}
