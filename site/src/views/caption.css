.caption {
  position: absolute;
  bottom: 0;
  margin: 0;
  padding: 0.15rem 0.6rem;
  border-radius: 0 6px 0 0;
  font-size: 0.8rem;
  color: #d9d4c8;
  background: #1b1d22e6;
  pointer-events: none;
}
