@import "stet/look";

@palette { color: #213868; gray: warm }

:root {
  --font-heading: "Iowan Old Style", "Palatino Linotype", Palatino, Georgia, "Liberation Serif", serif;
  --font-size: 14px;
  --radius: 6px;
  --paper: light-dark(#f5efe3, #181411);
  --sheet: light-dark(#fffdf8, #241f1a);
  --chosen: light-dark(#f3f1ea, #302a23);
  --short: light-dark(#b3261e, #ff9285);
  --enough: light-dark(#24684a, #7fd1a5);
  --woven: light-dark(#a06a10, #e5b45a);
}

html, body { background: var(--paper); font-variant-numeric: tabular-nums; }

main {
  display: grid;
  grid-template-columns: minmax(0, 1fr);
  gap: 0.9rem;
  max-width: 120rem;
  margin-inline: auto;
  padding: 0.9rem clamp(0.6rem, 1.6vw, 1.5rem) 3rem;
}

h1, h2 { letter-spacing: 0; }

.sheet {
  background: var(--sheet);
  border: 1px solid var(--border);
  border-radius: 10px;
}
