.woven-edge, .reading, .picked-knot, .woven, .counted {
  position: absolute;
  inset-block: 0;
  pointer-events: none;
}

.woven-edge { margin-left: -1px; border-left: 2px dotted var(--woven); }
.reading { min-width: 1px; box-shadow: 0 0 0 1px var(--reading-inner, #111), 0 0 0 2px var(--reading-outer, #fffa); }
.picked-knot { box-shadow: 0 0 0 2px #111, 0 0 0 4px #fff; }
.counted { background: #3d8bfd2e; box-shadow: 0 0 0 1px #3d8bfd; }

.ruler {
  position: relative;
  height: 1.6rem;
  overflow: hidden;
  font-size: 0.75rem;
  color: var(--muted-foreground);
}

.woven { background: color-mix(in srgb, var(--woven) 22%, transparent); border-bottom: 3px solid var(--woven); }
.tick, .flag { position: absolute; translate: -50%; }

.tick {
  bottom: 0;
  padding-bottom: 5px;
  background: linear-gradient(currentColor 0 0) bottom / 1px 4px no-repeat;
}

.flag {
  bottom: 2px;
  padding: 0 0.45rem;
  border-radius: 4px;
  font-weight: 600;
  color: var(--sheet);
  background: var(--foreground);
}
