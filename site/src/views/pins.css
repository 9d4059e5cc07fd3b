/* Each line of labels after the first makes the lane taller. */
.room { height: calc(var(--line) * 1.1rem); }

.pin {
  --tone: var(--foreground);
  position: absolute;
  inset-block: calc(2px + var(--line) * 1.1rem) 0;
  margin-left: -1px;
  border-left: 2px solid var(--tone);
  pointer-events: none;

  &.planned { --tone: var(--enough); }
  &.weighed { --tone: var(--primary-text); border-left-style: dashed; }
  &.last { --tone: var(--short); }
  &.flipped p { right: 0; border-radius: 3px 0 0 3px; }

  p {
    position: absolute;
    z-index: 1;
    margin: 0;
    padding: 0 0.35rem 0 0.25rem;
    border-radius: 0 3px 3px 0;
    font-size: 0.75rem;
    line-height: 1.35;
    white-space: nowrap;
    color: var(--sheet);
    background: var(--tone);
  }
}

@container (width < 32rem) {
  .event { display: none; }
}
