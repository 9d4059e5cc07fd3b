.counts { display: grid; grid-template-columns: minmax(0, 1fr); gap: 0.6rem; align-content: start; padding: 0.8rem 0.9rem; }
h2 { font: 600 1.3rem var(--font-heading); }
p { margin: 0; }
.counts { --background: var(--sheet); }
.counts :global(td) { height: auto; padding-block: 0.4rem; }
.counts :global(.swatch) { margin-inline: 1px 0.2rem; }
.total { font-weight: 600; }

.range {
  display: flex;
  flex-wrap: wrap;
  gap: 0.5rem;
  align-items: end;

  label { width: 5.5rem; font-size: 0.85rem; }
}
