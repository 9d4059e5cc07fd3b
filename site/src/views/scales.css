.scales { display: grid; gap: 0.5rem; padding-top: 0.65rem; border-top: 1px solid var(--border); }
h3 { margin: 0; font: 600 1rem var(--font-sans); }
p { margin: 0; }
label { font-size: 0.85rem; }
form { display: grid; grid-template-columns: repeat(3, minmax(0, 1fr)) auto; gap: 0.4rem; align-items: end; }
form button { align-self: end; }

.recorded {
  display: grid;
  grid-template-columns: minmax(0, 1fr) auto;
  gap: 0.3rem 0.5rem;
  align-items: center;
  padding: 0.4rem 0.55rem;
  border-radius: var(--radius);
  background: var(--chosen);
  outline: none;
}

.weighing { font-weight: 600; }

.own-yarn {
  display: grid;
  grid-template-columns: minmax(0, 1fr) 6.5rem;
  align-items: center;

  input { text-align: end; }
}
.measured, .use { grid-column: 1 / 3; }
.use { justify-self: start; border: 1px solid var(--input); background: var(--sheet); }
