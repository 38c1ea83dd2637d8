.trial { display: grid; gap: 0.6rem; padding-block: 0.5rem; }
.trial p, h2 { margin: 0; }
h2 { font-size: 1.35rem; overflow-wrap: anywhere; }
.period { white-space: nowrap; }
.changes { flex: none; }
.rule { font-size: 0.875rem; }
