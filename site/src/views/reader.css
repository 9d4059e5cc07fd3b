.reader {
  display: flex;
  flex-wrap: wrap;
  gap: 0.5rem;
  align-content: center;
  align-items: center;
  padding: 0.5rem 0.8rem;

  > * { flex: 1 1 8rem; }
  p { margin: 0; }
}

label {
  display: flex;
  gap: 0.5rem;
  align-items: center;
  font: 600 1.3rem var(--font-heading);

  input { min-width: 0; width: 100%; font: 600 1.25rem var(--font-sans); }
}

.steps { display: flex; gap: 0.3rem; }
.steps button { flex: 1; }
