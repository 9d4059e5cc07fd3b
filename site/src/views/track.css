.track {
  --reading-outer: transparent;
  --reading-inner: color-mix(in srgb, var(--foreground) 65%, transparent);
  --height: clamp(3.1rem, 6.2vh, 4.5rem);
  position: relative;
  isolation: isolate;
  container-type: inline-size;
  padding-bottom: var(--height);
  overflow: hidden;
  cursor: crosshair;
  user-select: none;

  svg { position: absolute; bottom: 0; width: 100%; height: var(--height); }
  path { vector-effect: non-scaling-stroke; }
}

.bars { stroke: light-dark(#0005, #fff7); stroke-width: 0.5; }
.no-wool { fill: #f0508c50; stroke: #f0508c; stroke-width: 1; }
.level { fill: none; stroke: var(--foreground); stroke-width: 1.25; opacity: 0.6; }
.behind { position: absolute; inset-block: 0; background: var(--sheet); opacity: 0.5; }

/* The diamond lies between the pins' labels and the count's. */
.suggested {
  --tone: var(--enough);
  position: absolute;
  bottom: 0;
  height: calc(var(--height) - 1.65rem);
  margin-left: -1px;
  border-left: 2px solid var(--tone);
  pointer-events: none;

  &.shows { --tone: var(--woven); }

  &::before {
    content: "";
    position: absolute;
    inset: -5px auto auto -5.5px;
    width: 9px;
    height: 9px;
    background: var(--tone);
    box-shadow: 0 0 0 1.5px var(--sheet);
    rotate: 45deg;
  }
}

.knots {
  position: absolute;
  bottom: 1px;
  margin: 0;
  padding: 0 0.4rem;
  border-radius: 3px;
  font-size: 0.8rem;
  line-height: 1.15;
  white-space: nowrap;
  color: white;
  background: #1f62c9;
  translate: -50%;
  pointer-events: none;
}
