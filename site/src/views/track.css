.track {
  --reading-outer: transparent;
  --reading-inner: color-mix(in srgb, var(--foreground) 65%, transparent);
  position: relative;
  container-type: inline-size;
  height: clamp(3.1rem, 6.2vh, 4.5rem);
  overflow: hidden;
  cursor: crosshair;
  user-select: none;

  svg { position: absolute; width: 100%; height: 100%; }
  path { vector-effect: non-scaling-stroke; }
}

.bars { stroke: light-dark(#0005, #fff7); stroke-width: 0.5; }
.no-wool { fill: #f0508c50; stroke: #f0508c; stroke-width: 1; }
.level { fill: none; stroke: var(--foreground); stroke-width: 1.25; opacity: 0.6; }
.behind { position: absolute; inset-block: 0; background: var(--sheet); opacity: 0.5; }

.pin {
  --tone: var(--foreground);
  position: absolute;
  inset-block: 2px 0;
  margin-left: -1px;
  border-left: 2px solid var(--tone);
  pointer-events: none;

  &.planned { --tone: var(--enough); }
  &.last { --tone: var(--short); }
  &.flipped p { right: 0; border-radius: 3px 0 0 3px; }

  p {
    position: absolute;
    margin: 0;
    padding: 0 0.35rem 0 0.25rem;
    border-radius: 0 3px 3px 0;
    font-size: 0.75rem;
    line-height: 1.35;
    white-space: nowrap;
    color: var(--sheet);
    background: var(--tone);
  }
}

.suggested {
  --tone: var(--enough);
  position: absolute;
  inset-block: 45% 0;
  margin-left: -1px;
  border-left: 2px solid var(--tone);
  pointer-events: none;

  &.shows { --tone: var(--woven); }

  &::before {
    content: "";
    position: absolute;
    inset: -5px auto auto -5.5px;
    width: 9px;
    height: 9px;
    background: var(--tone);
    box-shadow: 0 0 0 1.5px var(--sheet);
    rotate: 45deg;
  }
}

.knots {
  position: absolute;
  bottom: 3px;
  margin: 0;
  padding: 0 0.4rem;
  border-radius: 3px;
  font-size: 0.8rem;
  white-space: nowrap;
  color: white;
  background: #1f62c9;
  translate: -50%;
  pointer-events: none;
}

@container (width < 32rem) {
  .event { display: none; }
}
