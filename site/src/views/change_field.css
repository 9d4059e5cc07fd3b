p { margin: 0; font-size: 0.9rem; }

.change {
  display: flex;
  gap: 0.4rem;
  align-items: center;

  label { display: flex; gap: 0.5rem; align-items: center; font-size: 0.9rem; font-weight: 400; }
  input { width: 4.5rem; min-height: 0; height: 1.9rem; }
}

.ignored { color: var(--woven); }
