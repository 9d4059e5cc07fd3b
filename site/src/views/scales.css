.scales { display: grid; gap: 0.5rem; padding-top: 0.65rem; border-top: 1px solid var(--border); }
label { font-size: 0.85rem; }

.own-yarn {
  grid-template-columns: minmax(0, 1fr) 6.5rem;
  align-items: center;

  input { text-align: end; }
}
