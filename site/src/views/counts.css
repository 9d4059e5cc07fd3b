.counts { display: grid; grid-template-columns: minmax(0, 1fr); gap: 0.6rem; align-content: start; padding: 0.8rem 0.9rem; }
h2 { font: 600 1.3rem var(--font-heading); }
p { margin: 0; }
.total { font-weight: 600; }

.range {
  display: flex;
  flex-wrap: wrap;
  gap: 0.5rem;
  align-items: end;

  label { width: 6.5rem; font-size: 0.85rem; }
}
