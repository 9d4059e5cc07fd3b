p { margin: 0; font-size: 0.9rem; }
h4 { margin: 0.15rem 0 0; font: 600 0.9rem var(--font-sans); }
ul { display: grid; gap: 0.3rem; margin: 0; padding: 0; list-style: none; }

.suggestion {
  display: grid;
  grid-template-columns: auto minmax(0, 1fr) auto;
  gap: 0.15rem 0.5rem;
  align-items: center;
  margin: 0;
  padding: 0.4rem 0.55rem;
  border-radius: var(--radius);
  background: var(--chosen);

  .link { font-weight: 600; }
  .muted { grid-column: 2 / 4; justify-self: end; }
  .use { border: 1px solid var(--input); background: var(--sheet); }
  .cost { grid-column: 1 / 3; }
  .brings-back { grid-column: 1 / 4; }
}
