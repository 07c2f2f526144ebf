canvas {
  position: absolute;
  top: 50%;
  left: 50%;
  translate: -50% -50%;
  width: calc(1800 * var(--picture-unit));
  max-width: none;
  height: calc(1000 * var(--picture-unit));
}
