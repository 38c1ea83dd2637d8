.trial { display: grid; gap: 0.6rem; padding: 0.5rem 0.25rem; }
.trial p, h2 { margin: 0; }
h2 { font-size: 1.35rem; overflow-wrap: anywhere; }
.period { white-space: nowrap; }
.changes { flex: none; }
.rule { padding-inline: 0.25rem; font-size: 0.875rem; }
