.frame {
  position: relative;
  height: clamp(11rem, 27vh, 24rem);
  overflow: hidden;
  background: #1b1d22;
}

canvas {
  position: absolute;
  width: 100%;
  height: 100%;
  cursor: grab;
  touch-action: none;

  &:active { cursor: grabbing; }
}

@media (width < 44rem) {
  .frame { height: 10.5rem; }
}
