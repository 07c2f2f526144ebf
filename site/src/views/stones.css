/* The picture is 1800 by 1000 and covers the stage. Its square is 728 across, in the middle. */
.stones {
  position: absolute;
  top: 50%;
  left: 50%;
  translate: -50% -50%;
  width: calc(0.728 * max(100cqh, 100cqw / 1.8));
  aspect-ratio: 1;
  display: grid;
  grid-template: repeat(7, 1fr) / repeat(7, 1fr);
  user-select: none;
}

button {
  width: auto;
  height: auto;
  min-width: 0;
  min-height: 0;
  padding: 0;
  border-radius: 8%;
  background: none;
  cursor: pointer;
  touch-action: manipulation;
}
