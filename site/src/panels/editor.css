.editor { --code-min-height: 14rem; --code-max-height: max(14rem, 100dvh - 19rem); }

.problems { flex: none; margin: 0; padding: 0; list-style: none; }

.problems li {
  margin-bottom: 0.25rem;
  padding: 0.4rem 0.6rem;
  border-radius: var(--radius);
  background: var(--dry-bed);
  font-size: 0.875rem;
}

.grammar { border: 0; font-size: 0.875rem; }
.grammar p { margin-block: 0 0.25rem; }
