aside {
  display: flex;
  flex-direction: column;
  gap: 0.7rem;
  padding: 0.8rem 0.9rem;
  outline: none;
}

h2 { display: flex; gap: 0.5rem; align-items: center; font: 600 1.3rem var(--font-heading); overflow-wrap: anywhere; }
p { margin: 0; }
ol { margin: 0; padding: 0; list-style: none; }
ol:empty { display: none; }

.shortfall {
  display: grid;
  gap: 0.45rem;
  justify-items: start;
  padding: 0.6rem 0.7rem;
  border-radius: var(--radius);
  background: color-mix(in srgb, var(--short) 9%, transparent);

  strong { color: var(--short); }
}

form { display: flex; flex-direction: row; gap: 0.5rem; }
form .input { flex: 1; }
