canvas {
  position: absolute;
  top: 50%;
  left: 50%;
  translate: -50% -50%;
  width: calc(var(--picture-width) * var(--picture-unit));
  max-width: none;
  height: calc(var(--picture-height) * var(--picture-unit));
}
