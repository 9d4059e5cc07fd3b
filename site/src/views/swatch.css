/* The stripes are the twist of the yarn. */
.swatch {
  display: inline-block;
  flex: none;
  width: 1.1em;
  height: 1.1em;
  border-radius: 50%;
  vertical-align: -0.18em;
  background-image: repeating-linear-gradient(55deg, #0000 0 2px, #0002 2px 3px);
  box-shadow: 0 0 0 1px light-dark(#0004, #fff6);
}
