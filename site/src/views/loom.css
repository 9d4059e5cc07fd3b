.loom { --head-width: 13.5rem; overflow: hidden; }

.toolbar {
  display: flex;
  flex-wrap: wrap;
  gap: 0.4rem 1.2rem;
  align-items: center;
  padding: 0.4rem 0.8rem;
  border-bottom: 1px solid var(--border);

  label { font-size: 0.9rem; }
  [type="range"] { flex: 1 1 9rem; width: auto; }
}

/* The package floats its buttons over a picture, where they would hide the end of the carpet. */
.zoom > :global(*) { position: static; }

.chart { display: grid; grid-template-columns: var(--head-width) minmax(0, 1fr); }

.legend {
  display: flex;
  flex-wrap: wrap;
  gap: 0.2rem 1.2rem;
  margin: 0;
  padding: 0.45rem 0.8rem;
  border-top: 1px solid var(--border);
  font-size: 0.8rem;
  list-style: none;

  li { display: flex; gap: 0.4rem; align-items: center; margin: 0; }
  .end { margin-inline-start: auto; }
  .link { font-size: inherit; }
  i { width: 1.1rem; height: 0.7rem; }
  .bars { background: currentColor; clip-path: polygon(0 100%, 0 50%, 33% 50%, 33% 0, 66% 0, 66% 70%, 100% 70%, 100% 100%); }
  .level { height: 0; border-top: 1.5px solid; rotate: 20deg; }
  .suggested { width: 8px; height: 8px; background: var(--enough); rotate: 45deg; }
  .weighed { border-radius: 2px; background: var(--primary-text); }
  .no-wool { background: repeating-linear-gradient(135deg, #f0508c 0 1.5px, #fff 1.5px 4px); }
  .woven { border-bottom: 3px solid var(--woven); background: color-mix(in srgb, var(--woven) 22%, transparent); }
}

@media (width < 44rem) {
  .chart { grid-template-columns: minmax(0, 1fr); }
}
