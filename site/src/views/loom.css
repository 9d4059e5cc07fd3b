.loom { --head-width: 11.5rem; overflow: hidden; }

.toolbar {
  display: flex;
  flex-wrap: wrap;
  gap: 0.4rem 1.2rem;
  align-items: center;
  padding: 0.4rem 0.8rem;
  border-bottom: 1px solid var(--border);

  [type="range"] { flex: 1 1 9rem; width: auto; }
}

/* The package floats its buttons over a picture, where they would hide the end of the carpet. */
.zoom > :global(*) { position: static; }

.chart { display: grid; grid-template-columns: var(--head-width) minmax(0, 1fr); }

@media (width < 44rem) {
  .chart { grid-template-columns: minmax(0, 1fr); }
}
