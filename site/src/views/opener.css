textarea { field-sizing: fixed; height: 9.5rem; font-family: ui-monospace, monospace; }
.empty { padding: 1.1rem; }
