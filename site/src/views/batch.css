li {
  display: grid;
  gap: 0.4rem;
  margin: 0;
  padding-block: 0.65rem;
  border-top: 1px solid var(--border);

  &:last-child { padding-bottom: 0; }
}

header { display: grid; grid-template-columns: 1fr 6.5rem auto; gap: 0.3rem; align-items: center; }
header input { text-align: end; }
h3 { font: 600 1rem var(--font-sans); }
p { margin: 0; }
