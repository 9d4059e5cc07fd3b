.workbench {
  display: grid;
  grid-template-columns: minmax(0, 1fr);
  gap: 0.9rem;
}

/* Beside the loom, the panel takes its height from the loom and scrolls within that. */
@media (width >= 68rem) {
  .workbench { grid-template-columns: minmax(0, 1fr) 23rem; }
  .workbench > :global(aside) { contain: size; min-height: 34rem; overflow-y: auto; }
}

.papers {
  display: grid;
  grid-template-columns: repeat(auto-fit, minmax(min(28rem, 100%), 1fr));
  gap: 0.9rem;
}
