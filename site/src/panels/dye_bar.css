.dye-bar {
  display: flex;
  align-items: center;
  gap: 0.5rem;
  min-height: 3rem;
  padding: 0.5rem 0.75rem;
  overflow-x: auto;
  white-space: nowrap;
}

button { flex: none; border-radius: 1rem; }
button :global(svg) { color: var(--dye); }

button[aria-pressed="true"] {
  border-color: var(--dye);
  background: color-mix(in srgb, var(--dye) 16%, var(--background));
  color: var(--foreground);
}

button[aria-pressed="true"] :global(svg) { fill: var(--dye); }

/* It takes two lines before it's pushed out of sight. */
.hint {
  min-width: 10.5rem;
  margin-inline-start: auto;
  padding-inline-start: 1rem;
  font-size: 0.875rem;
  line-height: 1.1;
  text-align: end;
  white-space: normal;
}
