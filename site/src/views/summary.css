.summary {
  display: flex;
  flex-wrap: wrap;
  gap: 0.75rem 2rem;
  align-items: center;
  justify-content: space-between;
}

.verdict {
  --tone: var(--enough);
  display: grid;
  flex: 1 1 26rem;
  gap: 0.35rem;
  align-content: center;
  min-height: 4.1rem;
  padding-inline-start: 0.9rem;
  border-inline-start: 4px solid var(--tone);

  &.is-short { --tone: var(--short); }
  &.may-not-finish { --tone: var(--woven); }
  h2 { display: flex; gap: 0.45rem; align-items: center; font: 600 1.4rem var(--font-heading); color: var(--tone); }
  strong { color: var(--short); }
}

.color-warning { margin: 0; overflow-wrap: anywhere; }

.shortages {
  display: flex;
  flex-wrap: wrap;
  gap: 0.4rem;
  margin: 0;
  padding: 0;
  list-style: none;

  li { margin: 0; }
  button { display: block; padding: 0.2rem 0.65rem 0.2rem 0.45rem; border-radius: 1rem; }
  button :global(.swatch) { margin-inline-end: 0.15rem; }
  button:hover { border-color: var(--short); }
}

.fields {
  display: grid;
  flex: 0 1 34rem;
  grid-template-columns: repeat(auto-fit, minmax(7.8rem, 1fr));
  gap: 0.75rem;
  align-items: end;

  label { font-size: 0.85rem; }
}
