.ticket { padding: 0.8rem 0.9rem; }
header { display: flex; flex-wrap: wrap; gap: 0.2rem 0.5rem; align-items: start; justify-content: space-between; }
h2 { font: 600 1.3rem var(--font-heading); }
ol { margin: 0.4rem 0 0; padding: 0; list-style: none; }

li {
  display: grid;
  grid-template-columns: 5.2rem auto minmax(0, 1fr);
  gap: 0.5rem;
  align-items: center;
  margin: 0;
  padding-block: 0.55rem;
  border-top: 1px dashed var(--border);
}

.is-last { color: var(--short); }
