.reeds { fill: none; stroke: var(--reeds); stroke-width: 1.1; stroke-linecap: round; }
.hill { fill: var(--hill); opacity: 0.13; }
.beach { fill: var(--sand); }
.sea { fill: var(--water); }
.deeper { fill: var(--open-sea); fill-opacity: 0.36; }
