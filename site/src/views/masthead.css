header {
  display: flex;
  flex-wrap: wrap;
  gap: 0.5rem 1rem;
  align-items: center;
  justify-content: space-between;
}

hgroup { display: flex; flex-wrap: wrap; gap: 0 1rem; align-items: baseline; min-width: 0; }
hgroup p { margin: 0; overflow-wrap: anywhere; }
h1 { font-size: 1.6rem; }
.row { --gap: 0.3rem; }
