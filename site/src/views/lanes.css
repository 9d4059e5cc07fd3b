.lane {
  display: grid;
  grid-template-columns: var(--head-width) minmax(0, 1fr);
  border-top: 1px solid var(--border);

  &.chosen { background: var(--chosen); }
  &.chosen .head { box-shadow: inset 3px 0 var(--primary-text); }
}

.head {
  display: grid;
  grid-template-columns: auto minmax(0, 1fr) auto;
  gap: 0 0.4rem;
  align-content: center;
  align-items: center;
  padding: 0.2rem 0.6rem 0.2rem 0.8rem;
  border-radius: 0;
  line-height: 1.35;
  text-align: start;
  outline-offset: -2px;

  small { font-size: 0.8rem; color: var(--muted-foreground); }
  .name { overflow: hidden; font-weight: 600; text-overflow: ellipsis; white-space: nowrap; }
  .stock { grid-column: 2 / 4; }
  .is-short { font-weight: 600; color: var(--short); }
}

@media (width < 44rem) {
  .lane { grid-template-columns: minmax(0, 1fr); }
  .head { grid-template-columns: auto minmax(0, 1fr) auto auto; gap: 0.6rem; min-height: 2rem; }
  .head .stock { grid-column: auto; }
}
